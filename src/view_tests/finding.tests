// Finding a block or a channel with /.
import system { FakeDisk }
import ../model { single_spaced }
import ./plans { look_alikes, sample, three_pagings, with_numbers }
import ./screen { clear_line, down, has_saved, open }

with Fs, Disk, FileInfo, FileControl = FakeDisk.new()

test "/ jumps to a channel, where the block can be split" {
  var screen = open(sample)
  screen.press("{down}{down}/prtop")
  expect screen.shows("Ship / ch 3 Port operations 156.05 MHz")
  screen.press("\rs")
  expect screen.shows("Split Ship and its partner at 156.05 MHz.")
}

test "the arrows choose among the matches, and Enter does nothing if there are none" {
  var screen = open(sample)
  screen.press("/zz\r")
  expect screen.shows("Nothing matches.")
  screen.press("{clear_line}{down}{down}\r")
  expect screen.highlighted.contains("Coast") and not screen.shows("Find a block")
}

fn listed(query: Str, plan_text: Str = with_numbers) -> List<Text> {
  var screen = open(plan_text)
  screen.press("/{query}")
  screen.app.matches.value.map(place => place.name(screen.app.editor))
}

// True if Enter after this query chooses the channel that has these edges, in megahertz.
fn chooses(query: Str, edges: Str) -> Bool {
  var screen = open(look_alikes)
  screen.press("/{query}\r")
  screen.app.dialog is none and screen.shows("Channel {edges} MHz")
}

test "a block's whole label goes to that block" {
  (label, edges, second) = each(
    ("PMR base to mobile", "460–460.025", "PMR mobile to base"),
    ("3GPP Band 28", "703–708", "3GPP Band 8 / ch 28"),
    ("Band 2", "444–444.025", "Band / ch 2"),
  )
  expect chooses(label, edges) and listed(label, look_alikes)[..2] == [label, second]
  expect chooses("3GPP Band 8", "880–880.2")
}

test "a channel's whole label goes to that channel" {
  expect chooses(each("Tac 3", "tac 3", "TAC  3", "Public safety Tac 3"), "446.1–446.125")
  expect listed("Tac 3", look_alikes)[1] == "Public safety / ch 3 Tac 1"
}

test "a block's whole label and a number go to that block's channel" {
  expect chooses(each("Band 2 21", "band 2 ch 21", "Band 2 021"), "444.5–444.525")
  expect chooses("pcs c 5", "471.1–471.125")
  expect chooses("Public safety 3", "446.05–446.075")
  expect chooses("PMR base to mobile 7", "460.15–460.175")
  expect chooses("3GPP Band 8 28", "885.4–885.6")
  expect chooses("Band ch 2", "440.025–440.05")
}

test "s after a block's whole label and a number splits that block, and no other" {
  run_as_written()
  var screen = open(look_alikes)
  screen.press("/Band 2 2\rsw")
  expect has_saved("block 444000000 444025000 25000 - Band 2")
  expect has_saved("block 444025000 445000000 25000 - Band 2 (part 2)")
  expect has_saved("block 440000000 441000000 25000 - Band")
  expect has_saved("block 442000000 443000000 25000 - Band 1")
}

test "exact fits with the typed capitals come first, and then the lowest in frequency" {
  (query, expected) = each(
    ("Paging", "453 480 470"),
    ("PAGING", "470 453 480"),
    ("paging", "453 470 480"),
    ("PAGING 2", "470.025 453.025 480.025"),
  )
  var screen = open(three_pagings)
  screen.press("/{query}")

  // A match's line has its frequency just before the dialog's border.
  lines = single_spaced(screen.text).lines()
  listed_edges = lines.filter_map(line => match line.cut_text(" MHz │") {
    (before, some(_)) => before.words().last()
    else => none
  })

  expect listed_edges.join(" ") == expected
}

test "the label that a split made up can be typed, with a channel's number" {
  var screen = open(three_pagings)
  screen.press("/Telemetry 41\rs/telemetry (part 2) 3\r")
  expect screen.shows("Channel 452.525–452.5375 MHz")
}

test "typed zeros still favor a label that has them, and capitals count in part of a label" {
  (labeled, numbered) = ("Marine VHF / ch 11 Ch 06 Intership", "Marine VHF / ch 6")
  expect listed("Marine VHF 06", look_alikes) == [labeled, numbered]
  expect listed("Marine VHF 6", look_alikes) == [numbered, labeled]
  expect listed("MARINE", look_alikes).is_empty()
}

test "/ with a channel's number goes to that channel, and not to one that has the same digit" {
  var screen = open("block 0 190 10 - GSM-R uplink\nchannel 1 Train control\nchannel 19 Shunting")
  screen.press("/gsm-r up 1\r")
  expect screen.shows("1 of 19 Train control")
}

test "/ goes to the typed channel, even if its number's digits are in the block's label" {
  var screen = open(with_numbers)
  (query, channel) = each(
    ("gsm 900 up 9", "891.7–891.9 MHz"),
    ("gsm 1800 up 100", "1729.9–1730.1 MHz"),
    ("gsm 1800 up 80", "1725.9–1726.1 MHz"),
    ("band 20 up 20", "851–852 MHz"),
  )
  screen.press("/{query}\r")
  expect screen.shows("Channel {channel}")
}

test "s after / splits a pair at the typed channel" {
  run_as_written()
  var screen = open(with_numbers)
  screen.press("/gsm 900 up 9\rsw")
  expect has_saved("block 891700000 914900000 200000 +45000000 GSM 900 uplink (part 2)")
  expect has_saved("block 936700000 959900000 200000 -45000000 GSM 900 downlink (part 2)")
}

test "a block is still listed, below the channels that have the typed number" {
  expect listed("gsm 900 up 9") == ["GSM 900 uplink / ch 9", "GSM 900 uplink"]
  expect listed("gsm up 100")
    == ["GSM 900 uplink / ch 100", "GSM 1800 uplink / ch 100", "GSM 1800 uplink"]
}

test "the only number that's typed may be the start of one in a block's label" {
  expect listed(each("gsm 18", "gsm 1800"))[0] == "GSM 1800 uplink"
  expect listed("gsm up 9")[0] == "GSM 900 uplink"
  expect listed("band 20")[..2] == ["Band 20 uplink", "Band 20 downlink"]
}

test "a channel's number may be typed with leading zeros" {
  var screen = open(with_numbers)
  screen.press("/{each("rfid 04", "rfid 004", "rfid04")}\r")
  expect screen.shows("Channel 865.6–865.8 MHz 4 of 15")
  expect listed(each("rfid 00", "rfid 016")).is_empty()
}

test "a label that has the zeros too comes first" {
  expect listed("marine 06") == ["Marine VHF / ch 11 Ch 06 Intership", "Marine VHF / ch 6"]
}
