<?xml version="1.0" encoding="UTF-8"?>
<alert xmlns="urn:oasis:names:tc:emergency:cap:1.2">
  <identifier>frost-1</identifier>
  <sender>county@example.org</sender>
  <sent>2027-01-06T19:00:00-08:00</sent>
  <status>Actual</status>
  <msgType>Alert</msgType>
  <scope>Public</scope>
  <info>
    <language>en-US</language>
    <category>Met</category>
    <event>Frost Warning</event>
    <urgency>Expected</urgency>
    <severity>Moderate</severity>
    <certainty>Likely</certainty>
    <expires>2027-01-07T08:00:00-08:00</expires>
    <area>
      <areaDesc>The north bank</areaDesc>
      <circle>38.55,-121.50 5</circle>
    </area>
  </info>
  <info>
    <language>es-US</language>
    <category>Met</category>
    <event>Aviso de helada</event>
    <urgency>Expected</urgency>
    <severity>Moderate</severity>
    <certainty>Likely</certainty>
    <expires>2027-01-07T08:00:00-08:00</expires>
    <area>
      <areaDesc>La ribera norte</areaDesc>
      <circle>38.55,-121.50 5</circle>
    </area>
  </info>
</alert>
