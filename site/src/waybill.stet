// A waybill is a tune written as a short text, for a link or for the browser to keep. It has the
// scale, the tempo and then a hex number for each camel, as in "dusk-100-9-104-10-88-a-504-1-44".
// Any key but D comes after the scale, as in "dusk-eb-100-9-104-10-88-a-504-1-44".
import ./scale { Key, Scale }
import ./tune { Camel, Side, Slab, Tempo, Tune, camel_count, peg_count }

// A camel's number has a bit for each of its pegs, and then one for kneeling.
const kneeling_bit = 1 << (2 * peg_count)

fn slab_bit(slab: Slab) -> Int { 1 << (Int(slab.side) * peg_count + slab.peg) }

pub fn write(tune: Tune) -> Text {
  key = if tune.key == :d { "" } else { "-{tune.key.name}" }
  var text = "{tune.scale.name}{key}-{tune.tempo}"
  for camel in 0..camel_count {
    var bits = if tune.kneeling.has(camel) { kneeling_bit } else { 0 }
    for slab in tune.slabs {
      if slab.camel == camel { bits |= slab_bit(slab) }
    }

    text.add("-{bits.hex(1)}")
  }

  text
}

pub fn parse(text: Str) -> Tune? {
  // Before there were keys, every waybill had ten parts. Those, and no others, are in D.
  claim if result is some(tune) { (tune.key == :d) == (text.parts('-').size == 10) }

  var parts = text.split('-').list()
  key: Key = if parts.size == 3 + camel_count { try parse_key(parts.remove(1)) } else { :d }
  if parts.size != 2 + camel_count { return none }
  var tune = Tune {
    scale: try Scale.from_name(parts[0]),
    key,
    tempo: try Tempo.of(try parts[1].to_int()),
  }

  for camel in 0..camel_count {
    bits = try parts[2 + camel].parse_digits(16)
    if bits >= 2 * kneeling_bit { return none }
    load_camel(edit tune, camel, bits)
  }

  tune
}

// D is only ever written by leaving it out.
fn parse_key(word: Str) -> Key? {
  if word == "d" { none } else { Key.from_name(word) }
}

fn load_camel(edit tune: Tune, camel: Camel, bits: Int) {
  if (bits & kneeling_bit) != 0 { tune.kneeling.add(camel) }
  for side in Side.all {
    for peg in 0..peg_count {
      slab = Slab { camel, side, peg }
      if (bits & slab_bit(slab)) != 0 { tune.slabs.add(slab) }
    }
  }
}

// A waybill that's cut within its last number is another tune's. So a link gives its length first,
// as in "31-dusk-100-9-104-10-88-a-504-1-44".
pub fn write_link(tune: Tune) -> Text {
  waybill = write(tune)
  "{waybill.size}-{waybill}"
}

// An older link is a bare waybill.
pub fn parse_link(link: Str) -> Tune? {
  (first, some(waybill)) = link.cut('-') else return none
  length = first.to_int() else return parse(link)
  if waybill.size == length { parse(waybill) } else { none }
}

pub proof fn a_cut_link_opens_nothing(tune: Tune, start: Str) {
  spec link = write_link(tune)
  claim if link.starts_with(start) and start != link { parse_link(start) is none }
}

pub proof fn a_whole_link_opens_its_waybill(tune: Tune) {
  claim identical(parse_link(write_link(tune)), parse(write(tune)))
}
