<?xml version="1.0" encoding="UTF-8"?>
<alert xmlns="urn:oasis:names:tc:emergency:cap:1.2"
       xmlns:xsi="http://www.w3.org/2001/XMLSchema-instance" xsi:schemaLocation="urn:x cap.xsd">
  <identifier>flood-2</identifier>
  <sender>county@example.org</sender>
  <sent>2027-01-06T09:00:00-08:00</sent>
  <status>Actual</status>
  <msgType>Update</msgType>
  <source>River gauge</source>
  <scope>Public</scope>
  <restriction/>
  <addresses/>
  <code>one</code>
  <code>two</code>
  <note>Every element of CAP 1.2 is in this message.</note>
  <references>county@example.org,flood-1,2027-01-06T08:00:00-08:00</references>
  <incidents>7</incidents>
  <info>
    <language>en-GB</language>
    <category>Met</category>
    <event>Flood</event>
    <responseType>Evacuate</responseType>
    <urgency>Immediate</urgency>
    <severity>Severe</severity>
    <certainty>Observed</certainty>
    <audience>Everyone</audience>
    <eventCode><valueName>SAME</valueName><value>FLW</value></eventCode>
    <effective>2027-01-06T09:30:00-08:00</effective>
    <onset>2027-01-06T10:00:00-08:00</onset>
    <expires>2027-01-06T18:00:00-08:00</expires>
    <senderName>County</senderName>
    <headline>Roads &amp; bridges
      are under water</headline>
    <description><![CDATA[The river is <1 m from the top.]]></description>
    <instruction>Go uphill.</instruction>
    <web>https://example.org/flood</web>
    <contact>555 0100</contact>
    <parameter><valueName>level</valueName><value>9</value></parameter>
    <resource><resourceDesc>Map</resourceDesc><mimeType>image/png</mimeType></resource>
    <area>
      <areaDesc>The valley</areaDesc>
      <polygon>38,-121 38,-120 39,-120 39,-121 38,-121</polygon>
      <circle>37,-120 5</circle>
      <geocode><valueName>SAME</valueName><value>006109</value></geocode>
      <altitude>0</altitude>
      <ceiling>300.5</ceiling>
    </area>
  </info>
  <Signature xmlns="http://www.w3.org/2000/09/xmldsig#"><SignedInfo/></Signature>
</alert>
