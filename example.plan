# Part of a European UHF band plan, simplified. It's only for trying the editor.
#
#      From Hz    To Hz      Raster  Duplex     Label

block  862000000  863000000  25000   -          Wideband data
block  863000000  865000000  100000  -          Wireless audio
block  865000000  868000000  200000  -          RFID
  channel  4  Interrogator A
  channel  7  Interrogator B
block  868000000  870000000  25000   -          Short-range devices
  channel  49  Social alarms
# The railway's own network.
block  876100000  879900000  200000  +45000000  GSM-R uplink
  channel  1   Train control
  channel  19  Shunting
block  880100000  890100000  200000  +45000000  E-GSM uplink
block  890100000  914900000  200000  +45000000  P-GSM uplink
  channel  62  Test carrier
block  921100000  924900000  200000  -45000000  GSM-R downlink
block  925100000  935100000  200000  -45000000  E-GSM downlink
block  935100000  959900000  200000  -45000000  P-GSM downlink
