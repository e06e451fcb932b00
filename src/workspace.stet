// Holds both stacks while they're swept, with spare words around their planes.
import ./layout { Bits, Layout, padded }
import ./pair { Pair }
import ./proofs/words { woven }

// The lower stack's planes, and then the upper one's. Every word is `shift` further along than the
// layout has it. Once the stacks have met, the lower one stands for both.
pub type Workspace {
  pub readonly layout: Layout,
  pub readonly shift: Size,
  size: Size,
  planes: [[List<u64>; 3]; 2],
  pub readonly have_met: Bool = false,
}
  claim @size >= @shift + @layout.plane_size()
  claim every stack in 0..2 {
    every sublattice in 0..3 {
      @planes[stack][sublattice].size == lead(stack, sublattice) + @size
    }
  }

// A stack's words by their numbers, from 3 * shift before the layout's first.
pub spec fn Workspace.words(self, stack: Int) -> [u64] {
  require 0 <= stack < 2

  planes = @planes[stack]
  woven(planes[0][lead(stack, 0)..], planes[1][lead(stack, 1)..], planes[2][lead(stack, 2)..])
}

// What `edit_planes` passes on is the rest of those words.
pub proof fn Workspace.words_from_start(self, stack: Int, start: Int) {
  require 0 <= stack < 2, 0 <= start, 3 * start <= @words(stack).size

  spec planes = @planes[stack]
  claim @words(stack)[3 * start..] == woven(
    planes[0][lead(stack, 0) + start..],
    planes[1][lead(stack, 1) + start..],
    planes[2][lead(stack, 2) + start..],
  )
}

// The words that stand for the upper stack.
pub spec fn Workspace.upper_words(self) -> [u64] {
  @words(if @have_met { 0 } else { 1 })
}

// Whether the words have these bits, where the layout's planes are.
pub spec fn Workspace.has(self, words: [u64], bits: Bits) -> Bool {
  @layout.fits(bits)
    and 3 * (@shift + @layout.plane_size()) <= words.size
    and every number in 0..3 * @layout.plane_size() {
      words[3 * @shift + number] == bits.word(number)
    }
}

// Each plane also starts this many words further into its list than the last. Lists tend to start
// at the same place in a page, and the processor delays a load after a store to such a place.
const stagger = 80

fn lead(stack: Size, sublattice: Size) -> Size { (3 * stack + sublattice) * stagger }

// Each plane gets at least `size` words.
pub fn Workspace.new(layout: Layout, pair: Pair, shift: Size, size: Size) -> Workspace {
  proved require layout.fits(pair.lower), layout.fits(pair.upper)
  claim result.layout == layout, result.shift == shift, not result.have_met
  claim every n, word in result.words(0) { word == pair.lower.word(n - 3 * shift) }
  claim every n, word in result.words(1) { word == pair.upper.word(n - 3 * shift) }

  whole = max(size, shift + layout.plane_size())
  planes = [spread(pair.lower, 0, shift, whole), spread(pair.upper, 1, shift, whole)]
  Workspace { layout, shift, size: whole, planes }
}

fn spread(bits: Bits, stack: Size, shift: Size, size: Size) -> [List<u64>; 3] {
  [
    padded(bits.planes[0], lead(stack, 0) + shift, lead(stack, 0) + size),
    padded(bits.planes[1], lead(stack, 1) + shift, lead(stack, 1) + size),
    padded(bits.planes[2], lead(stack, 2) + shift, lead(stack, 2) + size),
  ]
}

// Stacks that are equal stay equal, even if some of their sites have had more turns than others.
pub fn Workspace.compare(edit self) {
  claim @layout == old @layout, @shift == old @shift
  claim @words(0) == (old self).words(0), @words(1) == (old self).words(1)
  claim if old @have_met { @have_met }
  claim if @have_met and not old @have_met {
    every n in 3 * @shift..3 * (@shift + @layout.plane_size()) { @words(0)[n] == @words(1)[n] }
  }

  @have_met =
    @have_met or [0, 1, 2].all(sublattice => @plane(0, sublattice) == @plane(1, sublattice))
}

pub fn Workspace.pair(self) -> Pair {
  claim @has(@words(0), result.lower), @has(@upper_words(), result.upper)

  Pair { lower: @bits(0), upper: @bits(if @have_met { 0 } else { 1 }) }
}

fn Workspace.bits(self, stack: Size) -> Bits {
  require stack < 2

  claim @has(@words(stack), result)

  Bits { planes: [@plane(stack, 0), @plane(stack, 1), @plane(stack, 2)] }
}

fn Workspace.plane(self, stack: Size, sublattice: Size) -> [u64] {
  require stack < 2, sublattice < 3

  claim result.size == @layout.plane_size()
  claim every at, word in result { word == @words(stack)[3 * (@shift + at) + sublattice] }

  @planes[stack][sublattice][lead(stack, sublattice) + @shift..][..@layout.plane_size()]
}

// Passes f the lower stack's planes and then the upper one's, from that word on.
pub inline fn Workspace.edit_planes(
  edit self,
  start: Size,
  f: fn(edit [u64], edit [u64], edit [u64], edit [u64], edit [u64], edit [u64]),
) {
  @planes.edit_two(0, 1, (lower, upper) => {
    lower.edit_three(0, 1, 2, (lower_0, lower_1, lower_2) => {
      upper.edit_three(0, 1, 2, (upper_0, upper_1, upper_2) => {
        f(
          edit lower_0[lead(0, 0) + start..],
          edit lower_1[lead(0, 1) + start..],
          edit lower_2[lead(0, 2) + start..],
          edit upper_0[lead(1, 0) + start..],
          edit upper_1[lead(1, 1) + start..],
          edit upper_2[lead(1, 2) + start..],
        )
      })
    })
  })
}
