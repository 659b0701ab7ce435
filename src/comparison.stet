// Decides which table to keep.
import ./subtotals
import ./tables { Table }

pub type Version = old_version | new_version

pub data Comparison { old_table: Table, new_table: Table }

pub fn satisfied(judged: Table) -> Size {
  claim result == subtotals.check(judged.words, judged.rows, judged.running_rows)
    .count(subtotal => subtotal.adds_up())

  subtotals.count_satisfied(judged.words, judged.rows, judged.running_rows)
}

pub fn Comparison.winner(self) -> Version {
  claim (result is :old_version) == (satisfied(@new_table) < satisfied(@old_table))

  if satisfied(@new_table) < satisfied(@old_table) { :old_version } else { :new_version }
}

pub fn Comparison.kept(self) -> read Table {
  claim identical(result, if @winner() is :old_version { @old_table } else { @new_table })

  // Nobody ends up with fewer subtotals that add up than either table would have given them.
  claim satisfied(result) >= satisfied(@old_table) and satisfied(result) >= satisfied(@new_table)

  match @winner() {
    :old_version => @old_table
    :new_version => @new_table
  }
}
