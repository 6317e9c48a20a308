import ./fixtures/kernel { tcp_table }

// These are as a kernel wrote them, without the ends of the lines.
const real_tcp = """
    sl  local_address rem_address   st tx_queue rx_queue tr tm->when retrnsmt   uid  timeout inode
     0: 0100007F:1F90 00000000:0000 0A 00000000:00000001 00:00000000 00000000     0        0 39199 2
     1: 0100007F:C74E 0100007F:1F90 01 00000000:00000000 00:00000000 00000000     0        0 39201 2
     2: 0100007F:1F90 0100007F:C74E 01 00000000:00000000 00:00000000 00000000     0        0 39202 1
     3: 0100007F:1F90 0100007F:C75A 01 00000000:00000000 00:00000000 00000000     0        0 0 1

  """

const counters = "00000000:00000000 00:00000000 00000000     0        0"
const real_tcp6 = """
    sl  local_address                         remote_address                        st tx_queue
     0: 0000000000000000FFFF00000100007F:C75A 0000000000000000FFFF00000100007F:1F90 01 {counters} 39204
     1: 00000000000000000000000001000000:9008 00000000000000000000000001000000:18EB 01 {counters} 39203

  """

fn end_of(inode: Int, tcp: Str, tcp6: Str) -> Text {
  end = (parse(tcp, tcp6) else return "not parsed").other_end(inode) else return "no connection"
  "{end}"
}

test "a connection's other end is its clients, or an address" {
  (inode, end) = each(
    (39201, "127.0.0.1:8080"),
    (39202, "clients of port 8080"),
    (39203, "[::1]:6379"),
    (39204, "127.0.0.1:8080"),
    (39199, "no connection"),
    (0, "no connection"),
  )
  expect end_of(inode, real_tcp, real_tcp6) == end
}

test "an IPv6 address is in its short form" {
  tcp6 = tcp_table([(1, "[::1]:40000", "[2001:0DB8:0:0:1:0:0:00AB]:443")])
  expect end_of(1, "", tcp6) == "[2001:db8::1:0:0:ab]:443"
}

test "a port is listened on at any address, over IPv4 or IPv6" {
  tcp = tcp_table([(1, "10.0.0.2:8080", "10.0.0.7:50000")])
  expect end_of(1, tcp, tcp_table([(2, "[::]:8080", "[::]:0")])) == "clients of port 8080"
  expect end_of(1, tcp, tcp_table([(2, "[::]:50000", "[::]:0")])) == "10.0.0.7:50000"
}

test "any IPv4 address and port is read back, mapped or not" (address: u32, port: u16) {
  if port == 0 { return }  // Only a listener has that for its other end.
  other = Endpoint { address: :v4(address), port }
  tcp = tcp_table([(1, "10.0.0.2:40000", "{other}")])
  tcp6 = tcp_table([(2, "[::ffff:10.0.0.2]:40001", "[::ffff:{other.address}]:{port}")])
  found = parse(tcp, tcp6) else panic("not parsed")
  expect found.other_end(1) == :address(other) and found.other_end(2) == :address(other)
}

test "a damaged table isn't taken for one with fewer sockets" (text: List<u8>) {
  _ = parse(text, real_tcp6)
  (whole, damaged) = each((":C74E", ""), ("0100007F:1F90 01", "7F:1F90 01"), ("39201", "x"))
  expect parse(real_tcp.replace(whole, damaged), "") is none
}
