<?xml version="1.0" encoding="UTF-8"?>
<alert xmlns="urn:oasis:names:tc:emergency:cap:1.2">
  <identifier>drill-1</identifier>
  <sender>county@example.org</sender>
  <sent>2027-01-06T09:30:00-08:00</sent>
  <status>Exercise</status>
  <msgType>Cancel</msgType>
  <scope>Public</scope>
  <references>county@example.org,flood-2,2027-01-06T08:00:00-08:00</references>
</alert>
