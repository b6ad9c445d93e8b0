<?xml version="1.0" encoding="UTF-8"?>
<alert xmlns="urn:oasis:names:tc:emergency:cap:1.2">
  <identifier>wind-1</identifier>
  <sender>county@example.org</sender>
  <sent>2027-01-06T11:00:00-08:00</sent>
  <status>Actual</status>
  <msgType>Alert</msgType>
  <scope>Public</scope>
  <info>
    <category>Met</category>
    <event>High Wind</event>
    <urgency>Immediate</urgency>
    <severity>Moderate</severity>
    <certainty>Observed</certainty>
    <expires>2027-01-06T18:00:00-08:00</expires>
    <headline>Gusts of 90 km/h</headline>
    <area>
      <areaDesc>Yolo County</areaDesc>
      <geocode><valueName>SAME</valueName><value>006113</value></geocode>
    </area>
  </info>
</alert>
