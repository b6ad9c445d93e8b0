<?xml version="1.0" encoding="UTF-8"?>
<alert xmlns="urn:oasis:names:tc:emergency:cap:1.2">
  <identifier>fire-1</identifier>
  <sender>county@example.org</sender>
  <sent>2027-01-06T07:00:00-08:00</sent>
  <status>Actual</status>
  <msgType>Alert</msgType>
  <scope>Public</scope>
  <info>
    <category>Fire</category>
    <event>Grass Fire</event>
    <urgency>Immediate</urgency>
    <severity>Severe</severity>
    <certainty>Observed</certainty>
    <expires>2027-01-06T18:00:00-08:00</expires>
    <headline>A grass fire is spreading uphill</headline>
    <area>
      <areaDesc>Near the ridge</areaDesc>
      <circle>38.76,-121.12 5</circle>
    </area>
  </info>
</alert>
