<?xml version="1.0" encoding="UTF-8"?>
<h:html xmlns="http://www.w3.org/2002/xforms" xmlns:h="http://www.w3.org/1999/xhtml"
    xmlns:jr="http://openrosa.org/javarosa">
  <h:head>
    <h:title>House survey</h:title>
    <model>
      <instance>
        <data id="house" version="1">
          <owner/><wall/><roof/><damage/><room1_area/><room2_area/>
          <meta><instanceID/></meta>
        </data>
      </instance>
      <bind nodeset="/data/room1_area" type="decimal"/>
      <bind nodeset="/data/room2_area" type="decimal"/>
      <bind nodeset="/data/meta/instanceID" jr:preload="uid" readonly="true()"/>
    </model>
  </h:head>
  <h:body>
    <input ref="/data/owner"><label>Name of the owner</label></input>
    <select1 ref="/data/wall">
      <label>Wall material</label>
      <item><label>Stone</label><value>stone</value></item>
      <item><label>Brick</label><value>brick</value></item>
    </select1>
    <select1 ref="/data/roof">
      <label>Roof material</label>
      <item><label>CGI sheet</label><value>cgi</value></item>
      <item><label>Thatch</label><value>thatch</value></item>
    </select1>
    <select1 ref="/data/damage">
      <label>Damage</label>
      <item><label>Minor</label><value>minor</value></item>
      <item><label>Major</label><value>major</value></item>
    </select1>
    <input ref="/data/room1_area"><label>Floor area (m²)</label></input>
    <input ref="/data/room2_area"><label>Floor area (m²)</label></input>
  </h:body>
</h:html>
