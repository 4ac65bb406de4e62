<?xml version="1.0" encoding="UTF-8"?>
<h:html xmlns="http://www.w3.org/2002/xforms" xmlns:h="http://www.w3.org/1999/xhtml"
    xmlns:jr="http://openrosa.org/javarosa">
  <h:head>
    <h:title>House survey</h:title>
    <model>
      <instance>
        <data id="house" version="3">
          <owner_name/><structure><wall/><roof/></structure><grant/><amount/>
          <room jr:template=""><area/><damage/></room>
          <meta><instanceID/></meta>
        </data>
      </instance>
      <bind nodeset="/data/amount" type="int" relevant="/data/grant = 'yes'"/>
      <bind nodeset="/data/room/area" type="decimal"/>
      <bind nodeset="/data/meta/instanceID" jr:preload="uid" readonly="true()"/>
    </model>
  </h:head>
  <h:body>
    <input ref="/data/owner_name"><label>Name of the owner</label></input>
    <group ref="/data/structure">
      <select1 ref="/data/structure/wall">
        <label>Wall material</label>
        <item><label>Stone with mud</label><value>stone_mud</value></item>
        <item><label>Stone with cement</label><value>stone_cement</value></item>
        <item><label>Brick</label><value>brick</value></item>
      </select1>
      <select1 ref="/data/structure/roof">
        <label>Roof material</label>
        <item><label>CGI sheet</label><value>1</value></item>
        <item><label>Thatch</label><value>2</value></item>
      </select1>
    </group>
    <select1 ref="/data/grant">
      <label>Has a grant been paid?</label>
      <item><label>Yes</label><value>yes</value></item>
      <item><label>No</label><value>no</value></item>
    </select1>
    <input ref="/data/amount"><label>Amount paid (NPR)</label></input>
    <repeat nodeset="/data/room">
      <input ref="/data/room/area"><label>Floor area (m²)</label></input>
      <select1 ref="/data/room/damage">
        <label>Damage</label>
        <item><label>Minor</label><value>minor</value></item>
        <item><label>Major</label><value>major</value></item>
      </select1>
    </repeat>
  </h:body>
</h:html>
