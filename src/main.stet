// normalize-tree TREE
import cli
import io
import ./report
import ./scan

// Prints an inventory of a release folder.
data Options { tree: cli.File }

Options is cli.Cli { tree as "TREE" }

// The exit codes, apart from 0.
const refused: u8 = 2  // Nothing was altered.
const output_lost: u8 = 3

fn run(options: Options) -> u8 {
  tree = scan.read_tree(io.Folder.open_to_read(options.tree.path()))
  io.write_stdout(report.inventory(tree)) catch e {
    return io.report(output_lost, "normalize-tree: the report was lost: {e}")
  }

  0
}

fn main() -> u8 {
  options = cli.read<Options>("normalize-tree") catch e { return cli.report(e) }
  run(options) catch e { io.report(refused, "normalize-tree: {e}") }
}
