// Distances, trees and bits of tables for the tests of several modules.
import ./distance { Distance, Distances }
import ./tree { Tree }

// There are few distances, so that ties are common.
pub type Tenths = Int where 0 <= it <= 10
pub type ColumnCount = Int where 1 <= it <= 7
pub data Sample { size: ColumnCount, cells: [[Tenths?; 7]; 7] }

pub fn Sample.distances(self) -> Distances {
  Distances(@size, (a, b) => @cells[a][b].map(tenths => tenths * 100_000))
}

// The distances between points on a line. A point that's none has no known distances.
pub fn on_line(points: [Int?]) -> Distances {
  Distances(points.size, (a, b) => ((try points[a]) - (try points[b])).abs())
}

// Writes a tree as in "((0 1):5 2):9", with each fork's height after it.
pub fn outline(tree: Tree) -> Text {
  match tree {
    :leaf(column) => "{column}"
    :fork(fork) => "({outline(fork.first)} {outline(fork.second)}):{fork.height}"
  }
}

// Each fork's height, and its columns in rising order.
pub fn clusters_of(tree: Tree) -> List<(Int, List<Size>)> {
  :fork(fork) = tree else return []
  own: List<(Int, List<Size>)> = [(fork.height, fork.columns.sorted())]
  (own + clusters_of(fork.first) + clusters_of(fork.second)).sorted()
}

// A separator.
pub table Mark | text: Str {
  comma        | ","
  semicolon    | ";"
  tab          | "\t"
  bar          | "|"
}

// At 0.8, b is a twin of a and of c, and there are no others.
pub const chain = "a,b,c,d\n2,1,6,3\n1,2,4,6\n4,3,5,1\n3,4,2,5\n6,5,3,2\n5,6,1,4\n"
