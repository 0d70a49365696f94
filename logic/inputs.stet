// What a scan reads of a door and of a reset button.

// One of the door's two switch channels. A broken wire should read as open.
pub type Channel = open | closed
pub type Button = up | down

pub data Channels { channel_a: Channel, channel_b: Channel }

// Where a door stands, going by its two channels.
pub type Position = open | split | closed

pub table door_position(channel_a: Channel, channel_b: Channel) -> Position {
  :open   | :open   => :open
  :closed | :closed => :closed
  _       | _       => :split
}

internal fn Channels.position(self) -> Position { door_position(@channel_a, @channel_b) }
