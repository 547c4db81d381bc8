// The part of a design that goes in a link.
part of design

// What goes in a link. It leaves out the pins and the names' places that wait, and the places of
// stops that have only just gone, since each has a name that someone deleted.
pub fn Design.for_link(self) -> Design {
  claim identical(result, Design { ..self, spots: result.spots, moved_names: result.moved_names })
  claim every key: Text {
    result.moved_names.get(key) == if @is_listed(key) { @moved_names.get(key) } else { none }
  }

  claim every key: Text {
    result.spot(key) == if @is_listed(key) { @spot(key) } else { none }
  }

  var linked = self
  keys = @network().stations.map(station => station.key)
  linked.spots.keep_only(keys)
  linked.moved_names.keep_only(keys)
  linked
}

// Whether the link has this very map, and nothing that waits. It may have been copied before the
// map had grown, so this compares where the stations would stand, and not what's remembered of
// that.
pub fn Design.is_source_of(self, link: Design) -> Bool {
  network = @network()
  uprooted(@for_link()) == uprooted(link) and @sites(network) == link.sites(network)
}

fn uprooted(take design: Design) -> Design {
  design.uproot()
  design
}
