// Only a collision of hashes gives it different sounds to compare.
expect sound_alike([0x41, 0x80], [0x42, 0x80])
expect not sound_alike([0x41, 0x80], [0x41, 0x84])
expect not sound_alike([0x41], [0x41, 0x80])
