// The valley that's being played, and the lines that are up in it.
import ./forecast { forecast }
import ./rigging { Rigging }
import ./valleys

pub live valley = valleys.all[0]
pub live rigging = Rigging.of(@valley, @valley.opening)
pub live fates = forecast(@rigging.lines)
