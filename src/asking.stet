// The way that a design asks each of its items. A follow-up's answer counts in every draft that
// asks its item the same way.
import json
import sha256
import ./conversions
import ./design { Design, Scale }

// This is saved with each answer. It has a digest of the scale, since a scale with its conversions
// can be most of a 2 MB form.
pub data Way { may_not_apply: Bool, scale: [u8; 32] }

// By item id.
pub type Ways = Map<Text, Way>

pub fn ways_in(design: Design) -> Ways {
  digests = Map.of(design.scales, scale => (scale.id, digest(scale)))
  var ways: Ways = Map()
  for section in design.sections {
    for item in section.items {
      ways[item.id] = Way { may_not_apply: item.may_not_apply, scale: digests[item.scale] }
    }
  }

  ways
}

// This covers the level names in their order, and the conversions in any. If it changed, every
// saved follow-up would stop counting.
fn digest(scale: Scale) -> [u8; 32] {
  converts = scale.converts.map(each => conversions.normal_form(each, scale.levels))
  sha256.sha256(json.encode((scale.names(), converts.sorted())))
}
