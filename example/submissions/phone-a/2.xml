<?xml version="1.0" encoding="UTF-8"?>
<data id="house" version="1">
  <owner>Ram Shrestha</owner><wall>brick</wall><roof/><damage>minor</damage>
  <room1_area>14</room1_area><room2_area/>
  <meta><instanceID>uuid:a2</instanceID></meta>
</data>
