// The shares of the tolerance that the account of a fault goes by. Several are equal, but each is a
// choice of its own. None of them has a part in the vote.
import ../vote { Margin }

// A freeze, a jump or a drift has to change the sensor's error by this much to show.
pub fn least_change(tolerance: Margin) -> Int { tolerance / 3 }

// A sensor is calm while its error is within this. The search for an onset goes back to a calm.
pub fn calm_error(tolerance: Margin) -> Int { tolerance / 3 }

// A fix with this much more slack than another's is too stale to measure an error from.
pub fn stale_slack(tolerance: Margin) -> Int { tolerance / 3 }

// Two searches for a quiet drift's onset end a second or so apart, and the earlier is no better. So
// that's only taken if the drift has gone this far between them, which is a quarter of the way to
// showing. Any small share would do.
pub fn head_start(tolerance: Margin) -> Int { least_change(tolerance) / 4 }

// By this error, even the drift of a sensor that's always a little off has gone far enough to show.
pub fn plain_error(tolerance: Margin) -> Int { tolerance * 3 / 2 }
