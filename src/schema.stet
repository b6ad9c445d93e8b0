// Checks which elements a CAP message has, how often and in what order. It doesn't look inside
// resources or signatures.
import ./faults { Fault }
import ./xml { Element }

pub const cap_namespace = "urn:oasis:names:tc:emergency:cap:1.2"
const signature_namespace = "http://www.w3.org/2000/09/xmldsig#"
const schema_hints_namespace = "http://www.w3.org/2001/XMLSchema-instance"

table Count    | is_required: Bool | may_repeat: Bool {
  one          | true              | false
  optional     | false             | false
  many         | false             | true
  at_least_one | true              | true
}

data Slot { name: Text, count: Count }

// In the style of a DTD: ? is optional, * is any number, and + is one or more.
fn slots(listing: Str) -> List<Slot> {
  listing.words().map(word => {
    if word.strip_suffix("?") is some(name) { return Slot { name, count: :optional } }
    if word.strip_suffix("*") is some(name) { return Slot { name, count: :many } }
    if word.strip_suffix("+") is some(name) { return Slot { name, count: :at_least_one } }
    Slot { name: word, count: :one }
  })
}

// This isn't an XML name, so no CAP element can be mistaken for it.
const signature = "(signature)"

const alert_slots = slots("""
  identifier sender sent status msgType source? scope restriction? addresses? code* note?
  references? incidents? info* {signature}*
  """)

const info_slots = slots("""
  language? category+ event responseType* urgency severity certainty audience? eventCode*
  effective? onset? expires? senderName? headline? description? instruction? web? contact?
  parameter* resource* area*
  """)

const area_slots = slots("areaDesc polygon* circle* geocode* altitude? ceiling?")
const pair_slots = slots("valueName value")

// An element with no slots holds only text.
fn slots_of(name: Str) -> [Slot] {
  match name {
    "alert" => alert_slots
    "info" => info_slots
    "area" => area_slots
    "eventCode" | "parameter" | "geocode" => pair_slots
    else => []
  }
}

pub fn is_cap(element: Element, name: Str) -> Bool {
  element.name == name and element.namespace.value == cap_namespace
}

pub fn check(element: Element, edit faults: List<Fault>) {
  expected = slots_of(element.name)
  for attribute in element.attributes {
    if attribute.namespace.value != schema_hints_namespace {
      faults.push(element.fault("can't have the attribute {attribute.name}"))
    }
  }

  if not expected.is_empty() and not element.text.is_blank() {
    faults.push(element.fault("has text outside its elements"))
  }

  var filled = Set<Int>(), previous = 0
  for child in element.children {
    at = expected.find_where(slot => fits(child, slot)) else {
      foreign = if child.namespace.value == cap_namespace {
        ""
      } else {
        ", and isn't in CAP's namespace"
      }

      faults.push(child.fault("doesn't belong in <{element.name}>{foreign}"))
      continue
    }

    if not filled.add(at) and not expected[at].count.may_repeat {
      faults.push(child.fault("may appear only once"))
    } else if at < previous {
      faults.push(child.fault("must come before <{expected[previous].name}>"))
    }

    previous = at
    if expected[at].name != signature and child.name != "resource" { check(child, edit faults) }
  }

  for at, slot in expected {
    if slot.count.is_required and not filled.has(at) {
      faults.push(element.fault("has no <{slot.name}>"))
    }
  }
}

fn fits(element: Element, slot: Slot) -> Bool {
  if slot.name == signature { return element.namespace.value == signature_namespace }
  is_cap(element, slot.name)
}
