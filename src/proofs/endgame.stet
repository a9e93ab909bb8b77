// Why a probe reads the same mark as renaming Blue's links and looking them up would.
part of endgame

spec fn Layer.others(self, pattern: Int) -> Links { @span & ~pattern_at(@level, pattern) }

// They're the items of the set's links before `end`.
spec fn are_items(set: Links, others: Links, end: Int, items: Items) -> Bool {
  every bit in 0..32 {
    has_bit(items, bit) == any link in 0..max_links {
      link < end and links.has(set, link) and item_of(link, others) == bit
    }
  }
}

pub spec fn Layer.is_probe(self, step: Step, probe: Probe) -> Bool {
  opaque

  @prospects.get(step.target()) == probe.prospect and every link in 0..max_links {
    not naming.is_naming(step.names())
      or probe.items[link] == item_of(naming.link_image(step.names(), link), @others(step.target()))
  }
}

proof fn probe_finds_items(
  layer: Layer,
  step: Step,
  probe: Probe,
  blue: Links,
  renamed: Links,
  items: Items,
) {
  spec names = step.names()

  require layer.is_probe(step, probe), naming.is_naming(names), naming.maps(names, blue, renamed)
  require atlas.is_mapped(blue, probe.items, max_links, items)

  claim are_items(renamed, layer.others(step.target()), max_links, items)
  claim layer.prospects.get(step.target()) == probe.prospect

  unfold layer.is_probe(step, probe)
  others = layer.others(step.target())
  prove every link in 0..max_links {
    links.has(blue, link) == links.has(renamed, naming.link_image(names, link))
  } by {
    naming.maps_link(names, blue, renamed, link)
  }

  prove every link in 0..max_links {
    if links.has(renamed, link) and item_of(link, others) < 32 {
      has_bit(items, item_of(link, others))
    }
  } by {
    naming.undoing_link(names, link)
  }

  prove every link in 0..max_links {
    if links.has(blue, link) {
      any image in 0..max_links {
        links.has(renamed, image) and item_of(image, others) == probe.items[link]
      }
    }
  } by {
    prove item_of(naming.link_image(names, link), others) == probe.items[link]
  }
}
