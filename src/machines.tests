// A simulated machine, for the tests that run the real main.
import server/scenarios { main_host }
import ./main
import ./marks { read_marks }

// Runs the scene with the descriptions in `lab`, and these files in `drive`. Each has `size` bytes,
// unless it's marked as empty. The other marks aren't for this.
pub fn with_drive(descriptions: Str, paths: Str, size: Size = 1, scene: fn()) {
  lab = descriptions.replace(";", "\n")
  scenarios.run(main.main, autostart: false, files: [("lab", lab)], () => {
    main_host().edit_disk(disk => {
      disk.folders["drive"] = true
      for file in paths.words().map(read_marks) {
        disk.write_file("drive/{file.path}", "x".repeat(if file.is_empty { 0 } else { size }))
      }
    })

    scene()
  })
}
