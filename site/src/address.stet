// The page's address, in which a link is the value of `?bulletin=`.
import browser
import router
import ./rules/link { Link }

pub type Contents = no_link | damaged_link | whole_link(Link)

pub fn contents() -> Contents {
  text = router.query("bulletin") else return :no_link
  :whole_link(link.decode(text) else return :damaged_link)
}

// A reload then opens this link.
pub fn keep(kept: Link) { router.replace(query_for(kept)) }

pub fn clear() { router.replace("?") }

// This leaves out whatever else the address has, such as a chat app's tracking.
pub fn to_share(shared: Link) -> Text {
  "{window.location.origin}{window.location.pathname}{query_for(shared)}"
}

fn query_for(carried: Link) -> Href { "?bulletin={link.encode(carried)}" }
