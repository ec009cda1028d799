// Why the table's numbers are those of the listed probes.
part of report

proof fn numbering_keeps_the_probes(signature: Signature, probes: [Probe], failure: Int) {
  require signature == signature_of(probes, failure)
  claim are_failed_by(signature.map(at => at + 1), probes, failure)
}

// The table that `write` prints is just as right for the probes that it lists.
pub proof fn the_table_fits_turned_probes(sent: [Probe], listed: [Probe], link_count: Size) {
  require is_turning_of(sent, listed)
  claim every row in numbered_rows(listed, link_count) {
    every failure in row.failures { are_failed_by(row.failed, sent, failure) }
  }

  turning_crosses_the_same_links(sent, listed)
}
