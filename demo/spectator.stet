// A spectator's end of an online match. He opens one confirmed frame, and follows by patches.
import rollback { Arena }
import ./netplay { Peer, Seat }

pub type Spectator {
  pub readonly seat: Seat,
  pub readonly arena: Arena,

  // How many patches he has applied, and their total size.
  pub readonly patches: Int = 0,
  pub readonly patch_bytes: Int = 0,
}

// Returns none if the peer can't admit him yet.
pub fn join(edit peer: Peer) -> Spectator? {
  admission = try peer.admit_spectator()
  Spectator { seat: admission.seat, arena: Arena.from_bytes(admission.bytes, 1) }
}

// Applies the patches that are waiting for him. Returns false if he has to join again, and fails if
// a patch is refused.
pub fn Spectator.follow(edit self, edit peer: Peer) -> Bool {
  :patches(patches) = peer.take_patches(@seat) else return false
  for patch in patches {
    @arena.apply_patch(patch)
    @patches += 1
    @patch_bytes += patch.size
  }

  true
}
