// Splits a list such as "power=80,speed=12" with glibc's getsubopt. suboptions.c answers the port.

// One item of the list.
pub type Suboption =
  // The position is in `names`. With no "=", there's no value.
  | known(position: Size, value: Text?)
  | unknown(Text)  // The whole item, with any "=" and value.

// getsubopt would stop at a zero byte, and silently drop the options after it.
pub data ZeroByte {}

pub port Suboptions {
  split(list: Str, names: [Text]) readonly -> List<Suboption> fails ZeroByte
}
