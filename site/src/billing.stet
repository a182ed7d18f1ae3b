// How the credits bill each actor.
import ./cast { Role }
import ./show { Show }
import ./signs { Sign }
import ./stage/blocking

table part(sign: Sign) -> Str {
  :laugh   => "comic"
  :gasp    => "suspect"
  :applaud => "hero"
  :sigh    => "broken heart"
  :boo     => "villain"
}

// An actor is credited as whatever the signs made of them.
pub fn for_actor(show: Show, role: Role) -> Text {
  parts = blocking.reputation(role, show.lines).map(sign => Text(part(sign)))
  last = parts.last() else return role.billing
  if parts.size == 1 { "the {last}" } else { "the {parts[..parts.size - 1].join(", ")} and {last}" }
}
