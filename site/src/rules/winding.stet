// How wire fills the channel of a coil's former. Turns lie side by side, and each layer sits
// squarely on the last. Real layers may nest a little, so this never promises too much room.
import json { Json }
import ./lengths { Length, Mm, microns }
import ./wire { Wire }

// The width runs along the axis, and the depth away from it.
pub data Channel { width: Length, depth: Length }
pub Channel is Json

pub fn Channel.turns_per_layer(self, wire: Wire) -> Int { microns(@width) / wire.outer }

pub fn Channel.max_layers(self, wire: Wire) -> Int { microns(@depth) / wire.outer }

// The least width or depth that holds this many wires.
pub fn room_for(wires: Int, wire: Wire) -> Length { Mm.units((wires * wire.outer).ceil_div(100)) }

pub fn Channel.capacity(self, wire: Wire) -> Int {
  // No square stack of turns that fits is turned down.
  claim every across: u16 {
    every layers: u16 {
      if across * wire.outer <= 100 * @width.units and layers * wire.outer <= 100 * @depth.units {
        Int(across) * layers <= result
      }
    }
  }

  @turns_per_layer(wire) * @max_layers(wire)
}

pub type Winding { pub readonly wire: Wire, pub readonly channel: Channel, pub readonly turns: Int }
  claim 1 <= @turns <= @channel.capacity(@wire)

pub Winding is Json

pub fn Winding.of(wire: Wire, channel: Channel, turns: Int) -> Winding? {
  claim (result is none) == (turns < 1 or turns > channel.capacity(wire))
  claim if result is some(it) {
    it.wire == wire and it.channel == channel and it.turns == turns
  }

  if turns < 1 or turns > channel.capacity(wire) { return none }
  Winding { wire, channel, turns }
}

// Keeps as many of the turns as fit the new wire and channel. It's none if not even one does.
pub fn Winding.rewound(self, wire: Wire, channel: Channel) -> Winding? {
  claim (result is none) == (channel.capacity(wire) < 1)
  claim if result is some(it) { it.turns == min(@turns, channel.capacity(wire)) }
  claim if result is some(it) { it.wire == wire and it.channel == channel }

  Winding.of(wire, channel, min(@turns, channel.capacity(wire)))
}

pub fn Winding.capacity(self) -> Int { @channel.capacity(@wire) }

// Some full layers, and then the turns that are left over, in the middle of one more.
pub data Layers { full: Int, turns_each: Int, left_over: Int }

pub fn Layers.count(self) -> Int {
  if @left_over > 0 { @full + 1 } else { @full }
}

pub fn Winding.layers(self) -> Layers {
  claim result.full * result.turns_each + result.left_over == @turns
  claim result.full >= 0 and 0 <= result.left_over < result.turns_each

  // Whoever winds it never runs out of room, either across the channel or out of its top.
  claim result.turns_each * @wire.outer <= 100 * @channel.width.units
  claim result.count() * @wire.outer <= 100 * @channel.depth.units
  claim result.count() * result.turns_each >= @turns

  turns_each = @channel.turns_per_layer(@wire)
  Layers { full: @turns / turns_each, turns_each, left_over: @turns % turns_each }
}

// Neighboring layers that have the same number of turns. The innermost layer is number 0.
pub data Tier { first: Int, layers: Int, turns_each: Int }

// The full layers and then the part layer, if it has them.
pub fn Winding.tiers(self) -> List<Tier> {
  claim result.sum(tier => tier.layers * tier.turns_each) == @turns
  claim every tier in result { tier.layers > 0 and tier.turns_each > 0 }

  Layers { full, turns_each, left_over } = @layers()
  var tiers = List<Tier>()
  if full > 0 { tiers.push(Tier { first: 0, layers: full, turns_each }) }
  if left_over > 0 {
    tiers.push(Tier { first: full, layers: 1, turns_each: left_over })
  }

  tiers
}
