// Hashes a flow to a bucket. Any edit that changes a hash would move nearly every flow of a table
// that's already saved.
import addr { Addr }
import siphash
import server/store

pub data Flow { source: Addr, source_port: u16, destination: Addr, destination_port: u16 }

// The secret that keeps a sender from choosing flows that all take one hop. Its bytes are private,
// so no other module can show them.
pub type HashKey { bytes: [u8; 16] }

pub HashKey is store.Row

pub fn HashKey.random() -> HashKey uses Random {
  drawn = Random.bytes(16)
  var bytes: [u8; 16] = [0; 16]
  for i, byte in drawn { bytes[i] = byte }
  HashKey { bytes }
}

pub fn HashKey.bucket_of(self, flow: Flow, bucket_count: Size) -> Int {
  require bucket_count > 0

  var message = List<u8>()
  put_endpoint(edit message, flow.source, flow.source_port)
  put_endpoint(edit message, flow.destination, flow.destination_port)
  Int(siphash.siphash(@bytes, message) % u64(bucket_count))
}

// An IPv4 address is the same host in its mapped form, such as ::ffff:10.0.0.1. The address's size
// comes first, so that two different flows never make the same message.
fn put_endpoint(edit message: List<u8>, address: Addr, port: u16) {
  bytes = address.unmapped().bytes()
  message.push(u8(bytes.size))
  message.extend(bytes)
  message.put_be16(port)
}
