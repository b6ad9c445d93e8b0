<?xml version="1.0" encoding="UTF-8"?>
<alert xmlns="urn:oasis:names:tc:emergency:cap:1.2">
  <identifier>flood-1</identifier>
  <sender>county@example.org</sender>
  <sent>2027-01-06T06:00:00-08:00</sent>
  <status>Actual</status>
  <msgType>Alert</msgType>
  <scope>Public</scope>
  <info>
    <category>Met</category>
    <event>Flood Warning</event>
    <urgency>Immediate</urgency>
    <severity>Moderate</severity>
    <certainty>Observed</certainty>
    <expires>2027-01-06T18:00:00-08:00</expires>
    <headline>The river is rising</headline>
    <area>
      <areaDesc>The whole valley</areaDesc>
      <polygon>38.1,-122.0 38.1,-121.4 38.7,-121.4 38.7,-122.0 38.1,-122.0</polygon>
    </area>
  </info>
</alert>
