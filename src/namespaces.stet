// XML namespaces, so that <alert xmlns="…"> and <cap:alert xmlns:cap="…"> read the same.
import scan
import ./faults { Fault }
import ./xml { Element, Namespace }

const xml_namespace = "http://www.w3.org/XML/1998/namespace"
const xmlns_namespace = "http://www.w3.org/2000/xmlns/"

// What each prefix is bound to, with the innermost binding last. "" is the default's prefix.
type Bindings { by_prefix: Map<Text, List<Namespace>> = Map() }

// Replaces the prefix of each name with its namespace, and removes the xmlns attributes.
pub fn resolve(edit root: Element) fails Fault {
  var bindings = Bindings {}
  bindings.bind("", "")
  bindings.bind("xml", xml_namespace)
  bindings.resolve(edit root)
}

fn Bindings.bind(edit self, prefix: Str, namespace: Str) {
  @by_prefix.get_or_insert(prefix, []).push(Frozen.of("{namespace}"))
}

fn declared_prefix(attribute: xml.Attribute) -> Text? {
  if attribute.name == "xmlns" { return "" }
  prefix = try attribute.name.strip_prefix("xmlns:")
  if is_name_part(prefix) { prefix } else { none }
}

// XML reserves two prefixes and their namespaces, and only the default can be left empty.
fn can_bind(prefix: Str, namespace: Str) -> Bool {
  if prefix == "xmlns" or namespace == xmlns_namespace { return false }
  if (prefix == "xml") != (namespace == xml_namespace) { return false }
  prefix == "" or namespace != ""
}

// A prefix, or what follows one, has to be a name by itself.
fn is_name_part(part: Str) -> Bool {
  part.char_list().first() is some(first) and xml.is_name_start(first) and not part.has(':')
}

fn Bindings.resolve(edit self, edit element: Element) {
  claim every prefix: Text { not (old @by_prefix).has(prefix) or @by_prefix.has(prefix) }

  var declared = List<Text>()
  for attribute in element.attributes {
    invariant every prefix in declared { @by_prefix.has(prefix) }

    if declared_prefix(attribute) is some(prefix) {
      if not can_bind(prefix, attribute.value) {
        fail element.fault("can't have {attribute.name}=\"{attribute.value}\"")
      }

      @bind(prefix, attribute.value)
      declared.push(prefix)
    }
  }

  element.attributes.retain(attribute => declared_prefix(attribute) is none)
  position = element.position
  (element.namespace, element.name) = @expand(element.name, position)
  for edit attribute in element.attributes {
    // The default namespace doesn't apply to attributes.
    if attribute.name.has(':') {
      (attribute.namespace, attribute.name) = @expand(attribute.name, position)
    }
  }

  check_attributes_differ(element)
  for edit child in element.children {
    invariant every prefix in declared { @by_prefix.has(prefix) }

    @resolve(edit child)
  }

  for prefix in declared {
    invariant every other in declared { @by_prefix.has(other) }

    _ = @by_prefix[prefix].pop()
  }
}

// Two prefixes can stand for one namespace, and so hide a repeat from the XML reader.
fn check_attributes_differ(element: Element) {
  var names =
    element.attributes.map(attribute => (attribute.name[..], attribute.namespace.value[..]))
  names.sort()
  for i in 1..names.size {
    if names[i - 1] == names[i] { fail element.fault("has the attribute {names[i].0} twice") }
  }
}

// Returns a name's namespace, and the name without its prefix.
fn Bindings.expand(self, name: Str, position: scan.Position) -> (Namespace, Text) {
  (prefix, local) = match name.split(':').list() {
    [plain] => ("", plain)
    [before, after] if is_name_part(before) and is_name_part(after) => (before, after)
    else => fail Fault { position, message: "the name {name} has a misplaced colon" }
  }

  if @by_prefix.get(prefix)?.last() is some(namespace) { return (namespace, local) }

  fail Fault { position, message: "the prefix of {name} isn't declared" }
}
