part of reading

pub proof fn range_reads_back(line: [u8], first: Int, last: Int) {
  require 0 <= first <= last
  require if first == last {
    "  {first} (".bytes.is_prefix_of(line)
  } else {
    "  {first} to {last} (".bytes.is_prefix_of(line)
  }

  claim listed_range(line) == (first, last)

  number_reads_back_at(line, 2, first)
  if first < last {
    number_reads_back_at(line, 2 + decimal(first).size + 4, last)
  }
}
