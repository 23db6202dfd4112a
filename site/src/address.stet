// The page's address, which is the only place where a design is kept.
import router
import ./rules/design { Design, Setting }
import ./rules/link

fn link_text() -> Text { router.query("jump") else "" }

pub fn design() -> Design { link.read(link_text()) }

pub fn damage() -> List<Setting>? { link.damage(link_text()) }

pub fn of(linked: Design) -> Href { "?jump={link.write(linked)}" }
