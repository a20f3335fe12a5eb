stet 55

limits
  // The proofs of the drive's rules are in core/zones, so every change has to go through it.
  only core/zones may use drive.Drive.write
  only core/zones may use drive.Drive.close
  only core/zones may use drive.Drive.erase
