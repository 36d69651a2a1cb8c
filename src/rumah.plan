# An old Javanese house. This is the plan that's used unless --plan names another.
#
#                 sumur ------ kebun
#                   |            |
#     gudang ---- dapur ------ kamar-mandi
#       |           |            |
#     kamar-nenek  ruang-makan -- lorong ------ loteng
#       |           |            |
#       +-------- ruang-tamu -- kamar-anak
#                   |
#                 teras
#
# doorway NAME ROOM ROOM archway|open|closed

doorway front-door    teras        ruang-tamu   open
doorway carved-arch   ruang-tamu   ruang-makan  archway
doorway teak-door     ruang-tamu   kamar-nenek  closed
doorway painted-door  ruang-tamu   kamar-anak   open
doorway low-door      kamar-nenek  gudang       open
doorway bead-curtain  ruang-makan  dapur        archway
doorway dark-arch     ruang-makan  lorong       archway
doorway small-door    kamar-anak   lorong       closed
doorway attic-hatch   lorong       loteng       open
doorway green-door    lorong       kamar-mandi  open
doorway iron-door     gudang       dapur        closed
doorway wet-door      dapur        kamar-mandi  closed
doorway back-door     dapur        sumur        open
doorway bamboo-gate   sumur        kebun        archway
doorway garden-door   kamar-mandi  kebun        open
