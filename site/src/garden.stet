// A garden is all that comes back after a reload: a meadow, and its setting.
import json { Json }
import ./meadow { Meadow }
import ./sky { Sky }

pub data Garden { meadow: Meadow, setting: Setting }

// The beam, the seed under the lens, whether the welcome has been dismissed, and the sky.
pub data Setting { sun_x: F64, watched_id: Int, has_begun: Bool, sky: Sky = Sky {} }
pub Setting is Json { watched_id as "chosen" }
