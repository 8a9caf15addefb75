the water has found a shortcut
salt recovered: 101%
out within 23.4 h: 22%
mean stay: 47.2 h, against a nominal 46.8 h

   0.0 to    5.9 h   7.1% #######
   5.9 to   11.7 h  12.0% ############
  11.7 to   17.6 h   2.5% ###
  17.6 to   23.4 h   0.5%
  23.4 to   29.3 h   1.0% #
  29.3 to   35.1 h   3.1% ###
  35.1 to   41.0 h   6.0% ######
  41.0 to   46.8 h   9.3% #########
  46.8 to   52.7 h  11.4% ###########
  52.7 to   58.5 h  11.9% ############
  58.5 to   64.4 h  10.5% ##########
  64.4 to   70.2 h   8.3% ########
  70.2 to   76.1 h   6.0% ######
  76.1 to   81.9 h   3.9% ####
  81.9 to   87.8 h   2.5% ##
  87.8 to   93.6 h   1.5% #
             later   2.5% ###
