<?xml version="1.0" encoding="UTF-8"?>
<alert xmlns="urn:oasis:names:tc:emergency:cap:1.2">
  <identifier>flood-2</identifier>
  <sender>county@example.org</sender>
  <sent>2027-01-06T08:00:00-08:00</sent>
  <status>Actual</status>
  <msgType>Update</msgType>
  <scope>Public</scope>
  <references>county@example.org,flood-1,2027-01-06T06:00:00-08:00</references>
  <info>
    <category>Met</category>
    <event>Flood Warning</event>
    <urgency>Immediate</urgency>
    <severity>Severe</severity>
    <certainty>Observed</certainty>
    <expires>2027-01-06T18:00:00-08:00</expires>
    <headline>The north levee is overtopped</headline>
    <area>
      <areaDesc>The north bank</areaDesc>
      <polygon>38.5,-121.6 38.5,-121.4 38.7,-121.4 38.7,-121.6 38.5,-121.6</polygon>
    </area>
  </info>
</alert>
