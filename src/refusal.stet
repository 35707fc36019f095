// Why an edit can't be made.
import ./span { Hertz, Span }
import ./units

pub type Refusal =
  | not_a_boundary
  | not_a_partner_boundary
  | not_touching
  | different_rasters
  | only_one_paired
  | different_offsets
  | different_partner_rasters
  | off_raster
  | out_of_range
  | no_width
  | partial_channel
  | partial_shift
  | partial_partner_shift
  | keeps_no_channel
  | overlaps(Obstacle)
  | partner_overlaps(Obstacle)
  | overlaps_partner(Obstacle)
  | raster_too_wide
  | loses_label(Obstacle)
  | loses_partner_label(Obstacle)
  | partial_partner_trim(left_over: Hertz)

// A block or a channel that's in the way. Labels needn't be unique, so its frequencies are given
// too.
pub data Obstacle { label: Text, span: Span }

fn Obstacle.name(self) -> Text { "{@label} at {units.range(@span)}" }

pub fn Refusal.reason(self) -> Text {
  match self {
    :not_a_boundary => "that isn't a boundary between two of its channels"
    :not_a_partner_boundary => "that isn't a boundary between two of its partner's channels"
    :not_touching => "they don't touch"
    :different_rasters => "their rasters differ"
    :only_one_paired => "only one of them has a duplex partner"
    :different_offsets => "their duplex offsets differ"
    :different_partner_rasters => "their partners' rasters differ"
    :off_raster => "that would take it or its partner off the raster"
    :out_of_range => "that would take it or its partner out of the spectrum"
    :no_width => "its upper edge has to be above its lower edge"
    :partial_channel => "its width isn't a whole number of channels"
    :partial_shift => "each edge has to shift by a whole number of channels"
    :partial_partner_shift => "each edge has to shift by a whole number of its partner's channels"
    :keeps_no_channel => "it would keep none of its channels"
    :overlaps(other) => "it would overlap {other.name()}"
    :partner_overlaps(other) => "its partner would overlap {other.name()}"
    :overlaps_partner(other) => "it would overlap its own partner, {other.name()}"
    :raster_too_wide => "one channel would be wider than the block"
    :loses_label(channel) => "no new channel would begin at the lower edge of {channel.name()}"
    :loses_partner_label(channel) => "its partner would have to give up {channel.name()}"
    :partial_partner_trim(left_over) =>
      "its partner would have to give up {units.with_unit(left_over)} too, which splits a channel"
  }
}
