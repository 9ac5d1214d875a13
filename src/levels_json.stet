// Levels as clients write them, in an object such as {"1": 50, "12": 100}.
import ./cue { Channel, Cue, Level, Look, changes_between }

pub data ChannelKey { channel: Channel }

pub ChannelKey is Shown {
  fn text(self) -> Text { "{@channel}" }
}

pub ChannelKey is FromText {
  misfit = "must be a channel from 1 to 1024"

  // "01" is refused, so that one object can't name a lamp twice.
  fn read(text: Str) -> ChannelKey? {
    channel = try Channel.of(try text.to_int())
    if text == "{channel}" { ChannelKey { channel } } else { none }
  }
}

pub fn by_channel<T: Copy>(sent: Map<ChannelKey, T>) -> Map<Channel, T> {
  Map.of(sent.entry_list(), entry => (entry.key.channel, entry.value))
}

pub fn in_order(levels: Map<Channel, Level>) -> Map<ChannelKey, Level> {
  Map.of(levels.keys().sorted(), channel => (ChannelKey { channel }, levels[channel]))
}

// Leaves out the lamps that are off.
pub fn lit(look: Look) -> Map<ChannelKey, Level> {
  Map.of(
    changes_between(Look.dark(), look),
    lamp => (ChannelKey { channel: lamp.channel }, lamp.to),
  )
}

pub fn look_from_lit(lamps: Map<ChannelKey, Level>) -> Look {
  Look.dark().followed_by(Cue { id: 0, levels: by_channel(lamps) })
}
