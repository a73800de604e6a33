// A simulated machine, for the tests that run the real main.
import server/scenarios { main_host }
import ./main

// Runs the scene with the descriptions in `lab`, and these files in `drive`. A path that ends in !
// is an empty file's, and any other file has `size` bytes.
pub fn with_drive(descriptions: Str, paths: Str, size: Size = 1, scene: fn()) {
  lab = descriptions.replace(";", "\n")
  scenarios.run(main.main, autostart: false, files: [("lab", lab)], () => {
    main_host().edit_disk(disk => {
      disk.folders["drive"] = true
      for path in paths.words() {
        contents = if path.ends_with("!") { "" } else { "x".repeat(size) }
        disk.write_file("drive/{path.trim_suffix("!")}", contents)
      }
    })

    scene()
  })
}
