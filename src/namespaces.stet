// XML namespaces, so that <alert xmlns="…"> and <cap:alert xmlns:cap="…"> read the same.
import scan
import ./faults { Fault }
import ./xml { Element, Namespace }

const xml_namespace = "http://www.w3.org/XML/1998/namespace"
const xmlns_namespace = "http://www.w3.org/2000/xmlns/"

// Equal namespaces have the same number, so that long ones are quick to compare.
data Binding { namespace: Namespace, number: Int }

// What each prefix is bound to, with the innermost binding last. "" is the default's prefix.
type Bindings { by_prefix: Map<Text, List<Binding>> = Map(), numbers: Map<Text, Int> = Map() }

// Replaces the prefix of each name with its namespace, and removes the xmlns attributes.
pub fn resolve(edit root: Element) fails Fault {
  var bindings = Bindings {}
  bindings.bind("", "")
  bindings.bind("xml", xml_namespace)
  bindings.resolve(edit root)
}

fn Bindings.bind(edit self, prefix: Str, namespace: Str) {
  next = @numbers.size
  number = @numbers.get_or_insert(namespace, next)
  @by_prefix.get_or_insert(prefix, []).push(Binding { namespace: Frozen.of("{namespace}"), number })
}

fn declared_prefix(attribute: xml.Attribute) -> Text? {
  if attribute.name == "xmlns" { return "" }
  prefix = try attribute.name.strip_prefix("xmlns:")
  if is_name_part(prefix) { prefix } else { none }
}

// XML reserves two prefixes and their namespaces, and only the default can be left empty.
fn can_bind(prefix: Str, namespace: Str) -> Bool {
  if prefix == "xmlns" or namespace == xmlns_namespace { return false }
  if (prefix == "xml") != (namespace == xml_namespace) { return false }
  prefix == "" or namespace != ""
}

// A prefix, or what follows one, has to be a name by itself.
fn is_name_part(part: Str) -> Bool {
  part.char_list().first() is some(first) and xml.is_name_start(first) and not part.has(':')
}

fn Bindings.resolve(edit self, edit element: Element) {
  claim every prefix: Text { not (old @by_prefix).has(prefix) or @by_prefix.has(prefix) }

  var declared = List<Text>()
  for attribute in element.attributes {
    invariant every prefix in declared { @by_prefix.has(prefix) }

    if declared_prefix(attribute) is some(prefix) {
      if not can_bind(prefix, attribute.value) {
        fail element.fault("can't have {attribute.name}=\"{attribute.value}\"")
      }

      @bind(prefix, attribute.value)
      declared.push(prefix)
    }
  }

  element.attributes.retain(attribute => declared_prefix(attribute) is none)
  (binding, name) = @expand(element.name, element.position)
  (element.namespace, element.name) = (binding.namespace, name)
  @resolve_attributes(edit element)
  for edit child in element.children {
    invariant every prefix in declared { @by_prefix.has(prefix) }

    @resolve(edit child)
  }

  for prefix in declared {
    invariant every other in declared { @by_prefix.has(other) }

    _ = @by_prefix[prefix].pop()
  }
}

// Two prefixes can stand for one namespace, and so hide a repeat from the XML reader.
fn Bindings.resolve_attributes(self, edit element: Element) {
  position = element.position
  var seen = Set<(Int, Text)>()
  for edit attribute in element.attributes {
    // The default namespace doesn't apply to attributes.
    if not attribute.name.has(':') { continue }
    (binding, name) = @expand(attribute.name, position)
    if not seen.add((binding.number, name)) {
      fail Fault { position, message: "the attribute {attribute.name} is given twice" }
    }

    (attribute.namespace, attribute.name) = (binding.namespace, name)
  }
}

// Returns a name's binding, and the name without its prefix.
fn Bindings.expand(self, name: Str, position: scan.Position) -> (Binding, Text) {
  (prefix, local) = match name.split(':').list() {
    [plain] => ("", plain)
    [before, after] if is_name_part(before) and is_name_part(after) => (before, after)
    else => fail Fault { position, message: "the name {name} has a misplaced colon" }
  }

  if @by_prefix.get(prefix)?.last() is some(binding) { return (binding, local) }

  fail Fault { position, message: "the prefix of {name} isn't declared" }
}
