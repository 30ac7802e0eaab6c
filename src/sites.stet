// Numbers the places in a model's text that ask for a step. A site keeps its number whatever the
// period or the term, which is how different policies can share a cause.
import ./definitions { Definition }
import ./notation { Name, Span }

// `name` is the input or the formula that the site belongs to.
pub data Site { name: Text, span: Span, is_in_series: Bool = false }

// `first_sites` has the number of each definition's first site.
pub data Numbering { sites: List<Site>, first_sites: List<Size> }

// The inputs come first, so each one's site is its column. Then the definitions come in `order`,
// with a site for each node, and those of an end formula last.
pub fn Numbering.new(inputs: [Name], defined: [Definition], order: [u32]) -> Numbering {
  var sites = inputs.map(input => Site { name: input.text, span: input.span })
  var first_sites = List<Size>.filled(defined.size, 0)
  for position in order {
    definition = defined[position]
    first_sites[position] = sites.size
    for node in definition.nodes() {
      sites.push(Site {
        name: definition.name(),
        span: node.span,
        is_in_series: definition.is_series(),
      })
    }
  }

  Numbering { sites, first_sites }
}
