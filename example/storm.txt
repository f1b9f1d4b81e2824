# Gauge 7 on the night of 2026-10-12. Times are UTC.
# 00:00 and 01:00: dry, with the total at 4090.
01000700016acc230000278d000ffa1e7b
01000700016acc311000279b100ffae44f
# 02:00, heard twice: three tips.
01000700016acc3f200027a9203ffd025807080bb864a9
01000700016acc3f200027a9203ffd025807080bb864a9
# 03:30: fifty more, which wrap the total. The frame of 03:00 was lost.
01000700016acc54380027be38602f0046008c00d20118015e01a4cb1a
# 02:30, arriving late.
01000700016acc46280027b0283ffd09600e1012c085b9
# 06:00: the gauge restarted at 04:30.
01000700026acc77600000151800008907
