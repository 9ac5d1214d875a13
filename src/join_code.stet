// The setting that keeps strangers from signing up.
import settings { Secret }
import sha256

const min_characters = 16

// With no secret, sign-up is open.
pub type JoinCode { secret: Secret? }

pub fn JoinCode.from_settings() -> JoinCode {
  // `settings.secret` takes an empty value for none, so a slip in a script would open sign-up.
  code = Env.get("JOIN_CODE") else return JoinCode { secret: none }
  if code.char_count() < min_characters {
    fail settings.invalid("JOIN_CODE", "must have at least {min_characters} characters")
  }

  JoinCode { secret: Secret.of(code) }
}

pub fn JoinCode.admits(self, sent: Str?) -> Bool {
  claim result
    == if @secret is some(code) { sent is some(text) and text == code.expose() } else { true }

  expected = @secret else return true
  sent is some(guess) and sha256.constant_time_eq(guess, expected.expose())
}
