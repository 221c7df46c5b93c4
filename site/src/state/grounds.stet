// The site that the piece is judged on. It's kept apart from the design, and from Undo.
import storage
import ../rules/siting { Across, Along, Gust, Site }

live saved = storage.slot("site", Site {})

pub live site = @saved.value
pub live along = @site.along
pub live is_saved_unreadable = @saved.is_unreadable

pub fn set_along(slope: Along) { @saved.change(it => it.along = slope) }
pub fn set_across(slope: Across) { @saved.change(it => it.across = slope) }
pub fn set_gust(gust: Gust) { @saved.change(it => it.gust = gust) }
