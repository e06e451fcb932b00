// Holds both stacks while they're swept, with spare words around their planes.
import ./layout { Bits, Layout }
import ./sweep { Pair }

// The lower stack's planes, and then the upper one's. Every word is `shift` further along than the
// layout has it. Once the stacks have met, the lower one stands for both.
pub type Workspace {
  layout: Layout,
  shift: Size,
  planes: [[List<u64>; 3]; 2],
  pub readonly have_met: Bool = false,
}

// Each plane also starts this many words further into its list than the last. Lists tend to start
// at the same place in a page, and the processor delays a load after a store to such a place.
const stagger = 80

fn lead(stack: Size, sublattice: Size) -> Size { (3 * stack + sublattice) * stagger }

// Each plane gets at least `size` words.
pub fn Workspace.new(layout: Layout, pair: Pair, shift: Size, size: Size) -> Workspace {
  var planes = [[List<u64>(); 3]; 2]
  for sublattice in 0..3 {
    planes[0][sublattice] = padded(pair.lower.planes[sublattice], lead(0, sublattice), shift, size)
    planes[1][sublattice] = padded(pair.upper.planes[sublattice], lead(1, sublattice), shift, size)
  }

  Workspace { layout, shift, planes }
}

fn padded(plane: [u64], start: Size, shift: Size, size: Size) -> List<u64> {
  var words = List.filled(start + max(size, shift + plane.size), u64(0))
  words[start + shift..][..plane.size].copy_from(plane)
  words
}

// Stacks that are equal stay equal, even if some of their sites have had more turns than others.
pub fn Workspace.compare(edit self) {
  @have_met =
    @have_met or [0, 1, 2].all(sublattice => @plane(0, sublattice) == @plane(1, sublattice))
}

pub fn Workspace.pair(self) -> Pair {
  Pair { lower: @bits(0), upper: @bits(if @have_met { 0 } else { 1 }) }
}

fn Workspace.bits(self, stack: Size) -> Bits {
  Bits { planes: [@plane(stack, 0), @plane(stack, 1), @plane(stack, 2)] }
}

fn Workspace.plane(self, stack: Size, sublattice: Size) -> [u64] {
  @planes[stack][sublattice][lead(stack, sublattice) + @shift..][..@layout.plane_size()]
}

// Passes f the lower stack's planes and then the upper one's, from that word on.
pub inline fn Workspace.edit_planes(
  edit self,
  start: Size,
  f: fn(edit [u64], edit [u64], edit [u64], edit [u64], edit [u64], edit [u64]),
) {
  @planes.edit_two(0, 1, (lower, upper) => {
    lower.edit_three(0, 1, 2, (lower_0, lower_1, lower_2) => {
      upper.edit_three(0, 1, 2, (upper_0, upper_1, upper_2) => {
        f(
          edit lower_0[lead(0, 0) + start..],
          edit lower_1[lead(0, 1) + start..],
          edit lower_2[lead(0, 2) + start..],
          edit upper_0[lead(1, 0) + start..],
          edit upper_1[lead(1, 1) + start..],
          edit upper_2[lead(1, 2) + start..],
        )
      })
    })
  })
}
