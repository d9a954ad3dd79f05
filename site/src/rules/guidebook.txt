3,960,93 0,920,87 6,1480,83 11,1640,80 7,1720,78 9,2280,77 1,1840,66 2,800,62 4,120,60
0,1160,82 9,760,82 3,280,79 10,40,75 7,1600,73 6,1400,71 8,600,68 2,320,67 5,1320,60
7,1440,94 10,40,91 1,1320,87 0,960,83 11,0,82 9,2240,82 3,1040,82 2,1720,74 6,800,73 8,640,71 5,1640,67
9,200,91 3,1520,90 6,920,86 8,2040,84 1,520,82 0,1480,82 11,800,73 7,1920,71 4,240,69 2,1880,68 10,1640,67
9,2240,95 3,480,94 6,1480,81 0,2200,78 4,1080,72 11,2120,71 5,320,63 2,560,61
3,600,96 6,160,90 9,2200,89 0,1280,86 7,1080,85 10,760,85 8,1880,83 4,280,66 11,2080,61
3,960,93 4,1280,92 9,2120,89 6,1440,86 10,1560,77 0,1600,73 8,2080,68 5,720,66 1,200,65 11,120,60
3,1680,97 6,880,92 9,2120,91 0,840,86 4,1080,73 11,1320,73 10,2000,71 7,1480,66 8,2200,64 1,720,61
3,920,89 6,1680,87 10,1120,82 9,1960,81 1,520,73 0,200,71 5,1520,70 8,640,64 4,2120,63 2,2320,60
7,1480,93 0,240,92 9,1080,92 3,2000,90 6,1480,81 1,760,75 4,1000,66 11,1480,66 8,720,65 5,2120,64
7,1200,93 6,2000,90 9,1960,90 10,2320,88 3,1280,87 2,400,83 0,1400,81 8,600,69 4,360,62 11,80,60
0,360,88 3,1120,88 2,1840,86 9,40,82 8,1720,81 6,1400,80 5,1520,71 10,1720,67 4,1280,66 1,240,60
9,2200,96 5,1280,91 6,1480,86 8,2000,85 3,600,82 0,1800,81 11,80,77 10,2160,70 4,760,63
7,1560,91 6,1400,91 3,1040,88 9,2120,83 0,320,79 5,720,79 11,2080,65 2,1120,63
3,680,94 6,1520,94 9,2280,93 7,1360,82 0,440,79 4,1000,76 1,1400,63 11,2240,63 5,920,62 8,2080,61 2,1520,61 10,640,60
3,920,95 11,240,92 9,2360,89 0,1960,88 4,1080,81 6,2120,79 10,2160,72 2,1520,64 7,280,64 1,120,61
9,2160,98 3,680,94 6,2200,87 0,1760,78 2,520,75 11,400,68 10,1840,66 7,1720,63 4,400,63 5,1600,62
9,2040,99 0,1440,90 3,880,87 6,1920,86 2,240,81 1,2240,69 11,1920,65 5,1000,62 4,560,61
3,880,93 2,320,92 4,840,86 9,1400,83 0,1560,78 11,2320,72 6,280,70 10,240,67 7,1680,64
1,2320,94 7,1800,94 6,400,90 9,2320,89 4,2320,88 3,1440,84 0,1280,84 11,480,79 8,520,66
9,2000,97 10,2080,95 7,1720,95 6,240,89 0,2280,89 3,2200,84 8,360,79 4,1640,77 1,640,66
9,2080,95 6,1200,89 3,1000,88 1,1520,84 0,1000,82 11,2040,72 10,520,71 7,720,66 8,1920,64 2,1280,64 5,1240,62
9,2200,97 6,440,92 2,2360,89 7,1880,87 0,1760,78 4,920,73 3,600,71 8,0,70 10,2360,60
9,1640,95 0,960,90 2,1440,89 3,800,87 6,1080,81 11,560,68 5,2040,67 8,1480,62 10,2200,60
9,1320,92 7,1360,90 2,200,89 6,1600,89 3,640,87 4,2040,86 8,280,85 0,200,79 11,1760,72 1,1520,64 10,240,61
9,240,90 7,1920,90 6,2120,89 10,1120,84 5,1200,80 3,1000,77 0,1200,76 4,2000,67 2,1760,62 8,200,62
9,1960,95 3,880,89 0,2360,87 2,1720,86 4,0,86 6,200,85 5,720,77 7,1760,69 8,720,68 11,120,65 1,1360,60
9,2080,97 5,1680,90 10,840,77 3,1600,75 6,1520,74 11,400,69 7,160,66 0,1640,66 8,2360,61 1,2320,61
3,960,97 9,440,93 0,80,91 7,2120,91 2,80,89 11,1400,88 6,200,76 4,640,63 8,1880,62
3,2280,98 9,2120,93 11,2360,91 6,2360,83 4,1160,66 1,880,64 0,1120,63 8,1400,60
9,1760,96 10,1960,90 3,520,88 6,560,85 8,1600,81 0,2040,80 1,1120,69 11,1080,67
7,1920,94 9,1600,93 11,40,90 3,720,88 0,2240,86 6,1400,82 8,1240,79 10,1960,69 2,1160,65
9,2040,94 3,880,92 7,1480,92 6,1040,89 2,840,79 0,1640,78 11,1840,73 1,280,64 4,2080,63 8,0,60
0,1800,93 3,2040,89 6,640,87 9,2200,78 11,2280,70 1,1800,65 5,600,64 4,1600,62 2,720,60
7,640,89 3,1760,89 0,240,83 6,1200,78 9,1880,75 4,880,70 10,2360,63 11,2120,63 2,480,60
7,1840,95 9,1800,92 3,1000,92 6,1600,85 11,1480,77 0,1760,76 10,2360,75 1,80,73 4,920,68 2,1920,67 8,360,61
9,1880,93 7,1480,92 0,200,85 3,880,81 6,680,80 4,2360,68 2,2040,67 5,200,65 1,1800,63
7,760,96 0,400,87 3,1000,84 9,2280,81 5,1240,77 6,800,72 4,960,70 2,560,68 1,2120,62
0,600,93 4,2000,93 9,800,86 7,1440,85 3,960,82 6,1200,81 10,560,68 1,2240,66 2,520,66 5,680,64
3,1040,92 9,2320,90 0,1400,80 5,1400,79 6,1320,76 4,1360,69 2,560,63
3,840,97 0,680,89 9,1920,88 2,800,87 6,160,80 4,720,71 5,400,65 8,2320,64 10,680,61
0,2360,88 4,1240,88 10,2000,86 9,480,82 7,160,81 2,840,74 3,1760,73 1,440,68 6,1600,61
9,1920,89 0,1160,85 3,520,82 6,1560,78 10,2280,70 8,2280,69 4,2200,64 2,1680,64 5,2360,61 1,560,61
3,840,99 6,1080,94 9,2120,89 0,1240,86 8,1920,73 10,840,66 5,1920,64 11,2160,62 2,640,60
9,1800,97 3,1040,96 7,1840,91 4,960,77 6,1280,73 0,720,73 5,1160,71 1,1520,65
1,2200,92 6,960,92 7,1640,87 8,440,86 9,2000,85 0,400,75 3,960,73
3,1000,95 9,2200,87 0,760,86 10,1960,86 6,1640,73 5,200,71 11,200,64 7,2240,62 2,1680,62
0,1840,89 9,2280,86 1,2000,84 3,200,78 6,1040,75 8,1160,70 11,1880,68 7,1160,64 5,1560,64
3,960,92 9,1920,90 1,960,89 6,1120,88 0,1920,81 4,1600,67 10,840,66 8,1760,65
3,1000,94 0,440,89 6,720,88 9,2160,84 2,440,76 11,1000,67 5,1400,61 8,880,61 10,360,61
0,320,87 11,1920,86 9,680,86 6,1600,85 4,800,85 3,1120,83 7,1520,69 8,1440,69 5,1920,68 1,480,60
3,1280,95 9,40,91 6,560,89 1,1280,89 5,1400,89 8,1960,82 0,760,78 10,1320,71 4,720,67 7,1400,66
1,280,88 0,280,88 8,1320,87 3,2120,83 9,2160,82 6,920,80 5,240,69 7,1480,69 10,280,64 2,280,62 4,840,61
9,2240,92 3,520,88 6,1520,88 8,1920,87 0,160,85 4,120,78 10,2120,70 11,800,69 1,2040,61
9,2040,92 8,1720,85 0,1840,84 6,720,80 10,2360,76 3,1240,75 5,1200,73 1,200,72 2,280,72 7,1400,67 11,2040,67
1,280,89 0,240,88 6,1400,86 3,920,84 8,1640,82 9,1480,79 4,2080,63 7,0,61
9,2040,97 2,520,93 3,760,92 0,600,85 6,560,78 8,1760,73 1,2200,68 7,1600,66 10,40,61 11,320,60
9,640,97 0,560,88 3,2080,83 5,2000,81 6,160,80 2,1480,70 7,1480,69 11,1400,66 4,0,66 1,1520,64
3,800,95 9,2280,90 0,1760,89 6,1400,84 11,1720,67 5,1920,66 1,1960,66 2,80,60
6,1480,95 7,560,94 1,480,90 0,400,90 3,1560,87 9,560,79 10,1080,70 8,560,66 4,1680,61
9,2320,93 3,720,93 6,1880,92 11,760,88 0,0,88 2,1280,86 5,2160,85 10,160,74 7,1440,71 1,880,60
9,1720,97 3,720,93 0,40,91 10,1320,83 6,1120,82 7,600,69 8,40,61
3,760,95 9,1800,94 7,1880,94 5,1120,87 6,1720,83 8,400,79 0,240,75 2,1440,72 11,2160,66 4,1720,63 1,1160,60
9,520,93 7,1720,93 0,2320,90 3,1280,89 10,160,85 6,400,82 11,1280,67 5,1360,64 1,1200,61 4,960,60
3,960,95 0,280,91 9,2080,77 2,880,68 7,280,67 10,2240,64 4,240,63 5,1680,62 1,1000,61
3,680,93 6,1520,91 7,2280,87 0,1040,85 11,2360,82 9,2240,82 10,1640,62 4,1280,61 8,1440,60
6,1520,89 9,800,88 3,840,86 10,1800,83 0,1560,73 7,1720,70 1,2000,64 4,320,64 8,1560,62
3,880,95 9,520,95 4,1080,93 0,2360,91 1,1760,90 6,200,89 8,560,82 10,80,77 5,2200,66
9,2040,93 0,1280,92 10,2080,89 3,920,88 6,2360,77 8,880,71 11,1080,66 2,2000,63 1,2280,63 5,1640,61
3,760,93 9,2320,91 6,1760,83 5,1720,81 0,240,80 1,240,78 10,360,78 2,520,76 4,560,69 11,2240,61
3,760,95 9,2240,93 0,120,90 7,1080,83 11,440,72 6,80,71 2,2320,69 5,1080,60
9,1680,93 6,2240,93 3,720,91 4,840,90 2,2080,85 10,1280,82 0,120,80 8,1720,65 7,1840,64 11,640,63 1,1040,60
9,2200,98 3,1000,94 11,200,87 1,280,84 0,1480,83 4,0,79 6,1480,70 2,1000,64
9,760,95 0,80,92 1,320,90 3,920,76 6,800,73 11,1320,72 10,2320,62
3,1920,98 0,1440,93 9,2000,90 6,1800,88 4,520,88 10,1080,76 2,1200,64 8,1840,62
9,1840,91 3,1400,89 5,160,89 6,400,88 0,160,83 4,1120,73 11,480,70 10,1680,65 2,2080,62
7,1840,91 9,1800,90 6,1560,89 0,2320,84 5,600,84 3,1040,83 8,1680,82 1,840,65
