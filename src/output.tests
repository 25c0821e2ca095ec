import system { FakeDisk }
import ./fixtures { study_of }
import ./regions { any_region }

with Fs, Disk, FileInfo, FileControl = FakeDisk.new()

test "the files don't depend on how they're cut into pieces" (seed: u64, piece_rows: u8) {
  region = any_region(seed)
  study = study_of(region.homes.first_items(30), region.pantries, region.stops, region.limits)
  ranking = study.rank_stops()
  chosen = plan.choose(study, 9, keeps_deliveries: true)
  save_all(study, ranking, chosen, "whole", 1 << 50)
  save_all(study, ranking, chosen, "cut", piece_rows % 20)
  for output in Output.all {
    expect io.read("cut/{output.file_name}") == io.read("whole/{output.file_name}")
  }
}
