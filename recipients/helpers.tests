// Short ways for tests to write addresses.
import ./address { Address, Domain, Name }

// A bare name is at example.com.
pub fn address_of(text: Str) -> Address {
  Address.parse(if text.has('@') { "{text}" } else { "{text}@example.com" })
    else panic("a test's address is valid")
}

// The addresses are separated by spaces.
pub fn addresses_of(text: Str) -> List<Address> { text.words().map(word => address_of(word)) }

pub fn name_of(text: Str) -> Name { address_of(text).name }

pub fn domain_of(text: Str) -> Domain { Domain.parse(text) else panic("a test's domain is valid") }

// The name that some text is read as, or none if it isn't an address.
pub fn printed_name(text: Str) -> Text? { Address.parse(text).map(address => "{address.name}") }

pub fn describe_arrival(recipient: Address, tag: Str?) -> Text {
  if tag is some(text) { "{recipient} tag {text}" } else { "{recipient}" }
}
