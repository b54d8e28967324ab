// All that there is to a baby, which is what a link carries and what erasing one takes away.
import ../teaching/game { Game }
import ./profile { Profile }

pub data WholeBaby { profile: Profile, game: Game }
