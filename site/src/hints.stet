// The hint over the picture, which is the welcome until the player has begun.
import ./current
import ./opening { opening_setting }
import ./progress { hint_for }

pub var has_begun = opening_setting.has_begun
pub live hint = hint_for(current.meadow, @has_begun)

pub fn dismiss_welcome() { @has_begun = true }

pub fn restore(has_begun: Bool) { @has_begun = has_begun }
