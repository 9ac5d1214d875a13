// Levels as clients write them, in an object such as {"1": 50, "12": 100}.
import ./cue { Channel, Cue, Level, Look, changes_between }

pub data ChannelKey { channel: Channel }

pub ChannelKey is Shown {
  fn text(self) -> Text { "{@channel}" }
}

pub ChannelKey is FromText {
  misfit = "must be a channel from 1 to 1024"

  // "01" is refused, so that one object can't name a lamp twice.
  fn read(text: Str) -> ChannelKey? {
    channel = try Channel.of(try text.to_int())
    if text == "{channel}" { ChannelKey { channel } } else { none }
  }
}

pub spec fn lists_levels<T: Copy>(listed: Map<ChannelKey, T>, levels: Map<Channel, T>) -> Bool {
  every channel: Channel {
    identical(listed.get(ChannelKey { channel }), levels.get(channel))
  }
}

pub fn by_channel<T: Copy>(sent: Map<ChannelKey, T>) -> Map<Channel, T> {
  claim lists_levels(sent, result)

  Map.of(sent.entry_list(), entry => (entry.key.channel, entry.value))
}

pub fn in_order(levels: Map<Channel, Level>) -> Map<ChannelKey, Level> {
  claim lists_levels(result, levels)

  Map.of(levels.keys().sorted(), channel => (ChannelKey { channel }, levels[channel]))
}

// A lamp is listed at its level, or left out if it's off.
pub spec fn shows_level(lamps: Map<ChannelKey, Level>, channel: Channel, level: Int) -> Bool {
  if lamps.get(ChannelKey { channel }) is some(shown) {
    shown == level and level > 0
  } else {
    level == 0
  }
}

pub fn lit(look: Look) -> Map<ChannelKey, Level> {
  claim every channel: Channel { shows_level(result, channel, look.level(channel)) }

  Map.of(
    changes_between(Look.dark(), look),
    lamp => (ChannelKey { channel: lamp.channel }, lamp.to),
  )
}

pub fn look_from_lit(lamps: Map<ChannelKey, Level>) -> Look {
  claim every channel: Channel {
    result.level(channel) == (lamps.get(ChannelKey { channel }) else 0)
  }

  Look.dark().followed_by(Cue { id: 0, levels: by_channel(lamps) })
}
