// The dock keeps Aswan's time, wherever the server or a reader is.
pub const time_zone = "Africa/Cairo"
