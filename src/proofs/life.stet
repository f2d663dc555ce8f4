// A sum over bands, taken apart one band at a time.
part of life

proof fn peel_band(usages: [Usage], band: Int) {
  require 0 <= band < usages.size
  claim halves_from(usages, band)
    == 2 * usages[band].cycles + usages[band].unfinished + halves_from(usages, band + 1)
}
