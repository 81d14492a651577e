// A play as the whole company sees it. The server sends this, and each screen draws from it.
import ./house { SectionDetails }
import ./play { PlayDetails }

pub data Section { key id: Text, details: SectionDetails }

pub data Board {
  key id: Text,
  details: PlayDetails,
  sections: List<Section>,  // from front to back, and then from left to right
  may_direct: Bool,
}
