// Finds a connection's other end, from the text of net/tcp and net/tcp6 in /proc.
import addr { Endpoint }
import codec
import ./thread { OtherEnd }

data Connection { own_port: u16, other: Endpoint }

// The TCP sockets of one network namespace.
pub type Connections { by_inode: Map<Int, Connection> = Map(), listened_on: Set<u16> = Set() }

const listening = "0A"

// Each four bytes of an address are printed as a number, so they're backward on any processor whose
// calls are understood. 127.0.0.1:80 is "0100007F:0050".
fn parse_endpoint(text: [u8]) -> Endpoint? {
  (digits, some(port)) = text.cut(':') else return none
  bytes = (try codec.from_hex(digits)).chunks(4).map(chunk => chunk.reversed()).join([])
  Endpoint {
    address: (try addr.from_bytes(bytes)).unmapped(),
    port: try u16.of(try port.parse_digits(16)),
  }
}

// Returns none if either table isn't in the form that Linux writes.
pub fn parse(tcp: [u8], tcp6: [u8]) -> Connections? {
  var found = Connections {}
  for line in concat([tcp, tcp6]).split('\n') {
    if line.is_empty() or line.trim_start().starts_with("sl ") { continue }

    [_, own, other, state, _, _, _, _, _, digits, ..] = line.words().list() else return none
    inode = try digits.parse_digits(10)
    if inode == 0 { continue }  // It has been closed, or has yet to be accepted.

    own_port = (try parse_endpoint(own)).port
    if state == listening.bytes {
      found.listened_on.add(own_port)
    } else {
      found.by_inode[inode] = Connection { own_port, other: try parse_endpoint(other) }
    }
  }

  found
}

// Returns none unless the inode is a TCP connection's.
pub fn Connections.other_end(self, inode: Int) -> OtherEnd? {
  connection = try @by_inode.get(inode)
  if @listened_on.has(connection.own_port) {
    :clients(connection.own_port)
  } else {
    :address(connection.other)
  }
}
