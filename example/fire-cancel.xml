<?xml version="1.0" encoding="UTF-8"?>
<alert xmlns="urn:oasis:names:tc:emergency:cap:1.2">
  <identifier>fire-2</identifier>
  <sender>county@example.org</sender>
  <sent>2027-01-06T09:00:00-08:00</sent>
  <status>Actual</status>
  <msgType>Cancel</msgType>
  <scope>Public</scope>
  <references>county@example.org,fire-1,2027-01-06T07:00:00-08:00</references>
</alert>
