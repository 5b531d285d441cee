// The reasons for refusing a rule, and their messages for the administrator.
part of rules

// Why a rule can't be added. A rule that's refused changes nothing.
pub type Refusal =
  | not_hosted(Domain)
  | not_a_mailbox(Name)
  | already_a_mailbox(Name)
  | already_an_alias(Name)
  | already_forwarded(Name)
  | already_has_catchall(Domain)
  | no_targets
  | already_retired(Name)
  | still_in_use(Name)

pub Refusal is Shown {
  fn text(self) -> Text {
    match self {
      :not_hosted(domain) => "{domain} isn't declared as a domain"
      :not_a_mailbox(name) => "{name} isn't a mailbox, so it can't have a forward"
      :already_a_mailbox(name) => "{name} is a mailbox, so use a forward to redirect it"
      :already_an_alias(name) => "{name} is already an alias"
      :already_forwarded(name) => "{name} already has a forward"
      :already_has_catchall(domain) => "{domain} already has a catchall"
      :no_targets => "a rule needs at least one address to send to"
      :already_retired(name) => "{name} is retired, so it can't be a mailbox or an alias"
      :still_in_use(name) => "{name} is still a mailbox or an alias, so it can't be retired"
    }
  }
}
