// The plans that the tests in this folder start from.

// A pair and a single block, out of order.
pub const sample = """
  block 446000000 446200000 12500 - PMR446
  block 156000000 156100000 25000 +4600000 Ship
  channel 3 Port operations
  block 160600000 160700000 25000 -4600000 Coast
  """

// Labeled channels and a comment, a pair on two rasters, and gaps to add or grow into.
pub const band = """
  block 450000000 451000000 25000 +10000000 Mobile
    channel 3 Dispatch
    # Licensed until 2030.
    channel 40 Harbor
  block 452000000 453000000 12500 - Telemetry
    channel 13 Pumps
  block 453000000 454000000 25000 - Paging
  block 460000000 461000000 50000 -10000000 Base
    channel 5 Repeater
  block 461500000 462000000 25000 - Cordless
  """

// Labels that have numbers in them.
pub const with_numbers = """
  block 156012500 157437500 25000 - Marine VHF
    channel 11 Ch 06 Intership
  block 791000000 821000000 1000000 +41000000 Band 20 downlink
  block 832000000 862000000 1000000 -41000000 Band 20 uplink
  block 865000000 868000000 200000 - RFID
  block 868000000 870000000 25000 - Region (1)
  block 890100000 914900000 200000 +45000000 GSM 900 uplink
  block 935100000 959900000 200000 -45000000 GSM 900 downlink
  block 1710100000 1784900000 200000 +95000000 GSM 1800 uplink
  block 1805100000 1879900000 200000 -95000000 GSM 1800 downlink
  block 1880000000 1900000000 1000000 - DECT licence (2019)
  """

// Labels that a query could take for each other.
pub const look_alikes = """
  block 156012500 157437500 25000 - Marine VHF
    channel 11 Ch 06 Intership
  block 440000000 441000000 25000 - Band
  block 442000000 443000000 25000 - Band 1
  block 444000000 445000000 25000 - Band 2
  block 446000000 447000000 25000 - Public safety
    channel 3 Tac 1
    channel 4 Tac 2
    channel 5 Tac 3
  block 450000000 451000000 25000 +10000000 PMR mobile to base
  block 460000000 461000000 25000 -10000000 PMR base to mobile
  block 470000000 471000000 25000 - PCS A
  block 471000000 472000000 25000 - PCS C
  block 703000000 748000000 5000000 - 3GPP Band 28
  block 880000000 915000000 200000 - 3GPP Band 8
  """

// Blocks whose labels are the same, or differ only in their capitals.
pub const three_pagings = """
  block 450000000 451000000 25000 +10000000 Mobile
    channel 3 Dispatch
  block 452000000 453000000 12500 - Telemetry
  block 453000000 454000000 25000 - Paging
  block 460000000 461000000 50000 -10000000 Base
  block 470000000 471000000 25000 - PAGING
  block 480000000 481000000 25000 - Paging
  """
