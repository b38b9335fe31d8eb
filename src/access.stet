// The roles that a handheld may have, and the key that each must show.
import settings
import sha256

// A scorer works blind. A manager, who sows and harvests, is told the varieties.
pub type Role = scorer | manager

const min_key_size = 16
const max_key_size = 128

// Holds each key's hash, so that comparing takes the same time whatever was guessed.
pub type RoleKeys { pub readonly scorer: [u8; 32], pub readonly manager: [u8; 32] }
  // Otherwise a scorer could simply ask as a manager.
  claim @scorer != @manager

// Returns none if the two keys are the same.
pub fn RoleKeys.of(scorer_key: Str, manager_key: Str) -> RoleKeys? {
  claim if result is some(keys) {
    keys.admits(:scorer, scorer_key) and keys.admits(:manager, manager_key)
  }

  scorer = sha256.sha256(scorer_key)
  manager = sha256.sha256(manager_key)
  if scorer == manager { none } else { RoleKeys { scorer, manager } }
}

pub fn RoleKeys.admits(self, role: Role, key: Str) -> Bool {
  claim result == (sha256.sha256(key) == if role is :manager { @manager } else { @scorer })

  expected = match role {
    :scorer => @scorer
    :manager => @manager
  }

  sha256.constant_time_eq(sha256.sha256(key), expected)
}

// No key opens both roles.
pub proof fn a_scorer_is_no_manager(keys: RoleKeys, key: Str) {
  claim not (keys.admits(:scorer, key) and keys.admits(:manager, key))
}

pub fn keys_from_env() -> RoleKeys {
  scorer_key = checked_key("SCORER_KEY", settings.secret("SCORER_KEY"))
  manager_key = checked_key("MANAGER_KEY", settings.secret("MANAGER_KEY"))
  RoleKeys.of(scorer_key, manager_key)
    else fail settings.invalid("MANAGER_KEY", "it must differ from SCORER_KEY")
}

// A key is one word of a request. Nothing slows down guesses, so it has to be long.
fn checked_key(name: Literal, secret: settings.Secret?) -> Text {
  key: Text = "{(secret else fail settings.invalid(name, "it isn't set")).expose()}"
  if not (min_key_size <= key.size <= max_key_size and key.bytes.all(byte => byte is '!'..='~')) {
    fail settings.invalid(
      name,
      "it must be {min_key_size} to {max_key_size} ASCII characters, with no spaces",
    )
  }

  key
}
