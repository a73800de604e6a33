# A starting point. Check each description against what your own instruments write.

[Agilent MassHunter]
folder    *.d
required  AcqData/Contents.xml
required  AcqData/MSScan.bin
required  AcqData/MSPeak.bin | AcqData/MSProfile.bin
optional  Results/

[Agilent ChemStation]
folder    *.d
required  data.ms | *.ch
optional  *.m/

[Bruker NMR]
folder    *
required  acqus
required  fid | ser
optional  pulseprogram
optional  pdata/

[Varian NMR]
folder    *.fid
required  procpar
required  fid

[Waters MassLynx]
folder    *.raw
required  _HEADER.TXT
required  _FUNC*.DAT
required  _FUNC*.IDX

[Sciex]
required  {name}.wiff
required  {name}.wiff.scan

[Thermo]
required  {name}.raw

[Bruker EPR]
required  {name}.spc
companion {name}.par
