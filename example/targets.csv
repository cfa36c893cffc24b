name,ra,dec,priority
G001,53.047511,-27.855482,8
G002,53.053362,-27.756044,1
G003,53.058947,-27.851350,8
G004,53.062780,-27.742319,3
G005,53.064552,-27.751179,1
G006,53.066642,-27.803820,1
G007,53.069216,-27.806195,1
G008,53.071222,-27.785099,1
G009,53.072045,-27.797797,3
G010,53.073935,-27.839972,5
G011,53.075070,-27.812138,3
G012,53.075709,-27.816052,5
G013,53.076450,-27.844814,8
G014,53.076630,-27.830353,2
G015,53.077364,-27.839500,10
G016,53.081115,-27.850645,3
G017,53.081272,-27.848726,2
G018,53.081785,-27.746669,1
G019,53.083496,-27.790890,3
G020,53.088196,-27.865159,2
G021,53.089109,-27.770898,1
G022,53.091646,-27.826037,8
G023,53.093169,-27.803503,5
G024,53.095526,-27.847847,2
G025,53.095580,-27.809199,3
G026,53.096107,-27.832867,10
G027,53.096183,-27.809776,8
G028,53.096241,-27.826702,5
G029,53.096617,-27.815838,1
G030,53.097921,-27.756170,2
G031,53.099087,-27.826017,3
G032,53.100771,-27.801583,5
G033,53.101193,-27.810478,2
G034,53.102165,-27.855630,3
G035,53.102900,-27.806089,5
G036,53.103178,-27.820327,8
G037,53.103579,-27.801421,3
G038,53.106430,-27.790825,2
G039,53.108863,-27.806032,3
G040,53.108950,-27.761076,1
G041,53.109518,-27.814296,5
G042,53.111901,-27.796151,5
G043,53.113670,-27.803337,3
G044,53.113745,-27.801877,5
G045,53.113762,-27.803705,3
G046,53.114288,-27.861986,2
G047,53.115251,-27.793650,3
G048,53.116049,-27.807227,5
G049,53.116933,-27.782671,2
G050,53.117603,-27.804299,10
G051,53.118633,-27.804984,1
G052,53.118773,-27.814358,3
G053,53.119304,-27.831444,5
G054,53.119530,-27.779824,1
G055,53.120445,-27.788491,5
G056,53.121963,-27.794753,5
G057,53.122065,-27.796426,8
G058,53.122746,-27.799359,8
G059,53.123108,-27.862879,1
G060,53.123277,-27.789954,3
G061,53.124286,-27.802749,8
G062,53.124572,-27.808784,3
G063,53.124745,-27.834469,3
G064,53.125267,-27.793731,5
G065,53.125861,-27.790944,10
G066,53.126457,-27.768635,5
G067,53.126861,-27.816022,5
G068,53.127818,-27.798062,2
G069,53.128434,-27.754184,2
G070,53.129043,-27.787670,5
G071,53.129353,-27.790618,8
G072,53.130982,-27.740424,1
G073,53.133814,-27.806366,3
G074,53.135639,-27.825463,1
G075,53.135927,-27.803949,10
G076,53.136004,-27.800702,5
G077,53.140144,-27.812802,5
G078,53.140267,-27.802539,1
G079,53.140503,-27.779680,3
G080,53.140773,-27.794486,8
G081,53.142772,-27.774941,10
G082,53.144682,-27.791190,5
G083,53.145406,-27.791746,5
G084,53.146251,-27.812641,1
G085,53.146672,-27.802304,5
G086,53.147448,-27.801737,10
G087,53.150006,-27.840199,3
G088,53.150810,-27.776548,5
G089,53.150948,-27.771163,3
G090,53.153124,-27.744532,3
G091,53.153943,-27.783402,10
G092,53.154850,-27.793117,10
G093,53.155452,-27.794916,3
G094,53.156596,-27.797260,10
G095,53.156898,-27.766582,5
G096,53.157243,-27.811765,3
G097,53.158189,-27.790245,5
G098,53.158196,-27.787641,3
G099,53.162385,-27.747742,10
G100,53.162431,-27.784969,3
G101,53.163251,-27.820997,3
G102,53.163444,-27.795354,1
G103,53.163864,-27.808077,2
G104,53.166348,-27.807321,8
G105,53.166593,-27.771691,10
G106,53.167092,-27.760420,1
G107,53.170779,-27.766049,1
G108,53.173812,-27.832528,1
G109,53.174876,-27.815660,3
G110,53.174916,-27.791796,1
G111,53.175811,-27.753504,1
G112,53.181197,-27.861135,2
G113,53.182318,-27.815411,2
G114,53.185184,-27.761493,5
G115,53.185720,-27.805935,10
G116,53.192188,-27.800989,1
G117,53.192829,-27.829761,1
G118,53.193943,-27.851615,3
G119,53.194104,-27.775401,1
G120,53.196952,-27.795072,2
