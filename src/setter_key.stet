// The key that a member needs to publish, if whoever runs the service has set one.
import settings { Secret }
import sha256
import system

const min_bytes = 16

pub type SetterKey { secret: Secret? }

pub fn SetterKey.from_settings() -> SetterKey {
  // `settings.has` takes an empty value for an unset one, which would let everyone publish.
  if not Env.names().has("SETTER_KEY") { return SetterKey { secret: none } }
  if settings.secret("SETTER_KEY") is some(secret) and bytes_of(secret).size >= min_bytes {
    return SetterKey { secret }
  }

  fail settings.invalid("SETTER_KEY", "must be at least {min_bytes} bytes")
}

// `sent` is none if the request has no key.
pub fn SetterKey.admits(self, sent: List<u8>?) -> Bool {
  claim result
    == if @secret is some(secret) { sent == system.raw_name_bytes(secret.expose()) } else { true }

  secret = @secret else return true
  sent is some(given) and sha256.constant_time_eq(given, bytes_of(secret))
}

// A setting's text has escapes for any bytes that aren't UTF-8.
fn bytes_of(secret: Secret) -> List<u8> { system.raw_name_bytes(secret.expose()) }
