// Makes the ten rooms that the command is timed on, by enlarging the owner's shots in test/ to
// 6000 by 4000 pixels and adding a camera's grain. From the project's top:
//
//     cc -O2 bench/house.c -o tmp/house -ljpeg -lm && tmp/house tmp
#include <math.h>
#include <stdint.h>
#include <stdio.h>
#include <stdlib.h>

#include <jpeglib.h>

enum { WIDTH = 1500, HEIGHT = 1000, SCALE = 4 };

// `luma_down` is 2 for 4:2:0 and 1 for 4:2:2.
static const struct Room {
  const char *folder;
  int shots, has_wind, luma_down, restart_rows, quality;
  float grain;
} rooms[] = {
    {"empty", 3, 0, 2, 0, 92, 4.0}, {"empty", 5, 0, 2, 0, 95, 3.5}, {"empty", 4, 0, 1, 0, 94, 3.0},
    {"empty", 3, 0, 1, 1, 95, 3.5}, {"empty", 5, 0, 2, 0, 92, 4.5}, {"busy", 3, 0, 2, 0, 95, 3.0},
    {"empty", 5, 1, 2, 0, 94, 3.5}, {"back", 4, 0, 1, 0, 93, 3.5},  {"empty", 3, 1, 2, 0, 95, 4.5},
    {"window", 5, 0, 1, 0, 94, 3.0},
};

// Each shot has the people of the owner's shot of this name. The gains are from the dark one.
static const struct Exposure {
  const char *name;
  float own_gain, gain;
} exposures[] = {
    {"dark", 1, 1}, {"medium", 2.1, 2.1}, {"bright", 4.3, 4.3}, {"dark", 1, 0.6}, {"medium", 2.1, 3},
};

typedef uint8_t Small[HEIGHT][WIDTH][3];
static float small[HEIGHT][WIDTH][3];

static FILE *open_file(const char *path, const char *mode) {
  FILE *file = fopen(path, mode);
  if (!file) perror(path), exit(1);
  return file;
}

static void read_small(const char *folder, const char *name, Small shot) {
  char path[64];
  snprintf(path, sizeof path, "test/%s/%s.jpg", folder, name);
  struct jpeg_error_mgr errors;
  struct jpeg_decompress_struct jpeg = {.err = jpeg_std_error(&errors)};
  FILE *file = open_file(path, "rb");
  jpeg_create_decompress(&jpeg);
  jpeg_stdio_src(&jpeg, file);
  jpeg_read_header(&jpeg, TRUE);
  jpeg_start_decompress(&jpeg);
  for (int y = 0; y < HEIGHT; y++) jpeg_read_scanlines(&jpeg, &(JSAMPROW){shot[y][0]}, 1);
  jpeg_destroy_decompress(&jpeg);
  fclose(file);
}

// Exposes the empty room afresh, with whoever is in one of the folder's shots. Enlarging the shots
// themselves would make JPEG's ripples wide enough to pass for motion.
static void expose(const char *folder, struct Exposure exposure) {
  static Small dark, bright, empty, visited;
  read_small("empty", "dark", dark), read_small("empty", "bright", bright);
  read_small("empty", exposure.name, empty), read_small(folder, exposure.name, visited);
  for (int y = 0; y < HEIGHT; y++) {
    for (int x = 0; x < WIDTH; x++) {
      int change = 0, is_burnt = 0;
      for (int color = 0; color < 3; color++) {
        change += abs(visited[y][x][color] - empty[y][x][color]);
        is_burnt |= bright[y][x][color] > 230;
      }
      for (int color = 0; color < 3; color++) {
        float light = is_burnt ? dark[y][x][color] : bright[y][x][color] / 4.3f;
        if (change > 24) light = visited[y][x][color] / exposure.own_gain;
        small[y][x][color] = light * exposure.gain;
      }
    }
  }
}

// Is nearly normal, with a standard deviation of 1.
static float noise(void) {
  static uint64_t state = 1;
  state = state * 6364136223846793005u + 1442695040888963407u;
  int sum = (state >> 56) + (state >> 48 & 255) + (state >> 40 & 255) + (state >> 32 & 255);
  return (sum - 510) / 147.8f;
}

static float level_at(float x, float y, int color) {
  int left = fminf(x, WIDTH - 2), top = fminf(y, HEIGHT - 2);
  float across = x - left, down = y - top, rows[2];
  for (int i = 0; i < 2; i++) {
    rows[i] = small[top + i][left][color] * (1 - across) + small[top + i][left + 1][color] * across;
  }
  return rows[0] * (1 - down) + rows[1] * down;
}

static void draw_row(struct Room room, int shot, int row, uint8_t *out) {
  for (int column = 0; column < WIDTH * SCALE; column++) {
    float x = (float)column / SCALE, y = (float)row / SCALE, gray = noise();
    if (room.has_wind && x > 965 && x < 1145 && y > 410 && y < 515) {
      x += 12 * sinf(2.1f * shot + y / 9);
    }
    for (int color = 0; color < 3; color++) {
      float level = level_at(x, y, color);
      *out++ = fminf(fmaxf(level + room.grain * (0.8f * gray + 0.8f * noise()) + 0.5f, 0), 255);
    }
  }
}

static void write_large(const char *path, struct Room room, int shot) {
  static uint8_t pixels[3 * WIDTH * SCALE];
  struct jpeg_error_mgr errors;
  struct jpeg_compress_struct jpeg = {.err = jpeg_std_error(&errors)};
  FILE *file = open_file(path, "wb");
  jpeg_create_compress(&jpeg);
  jpeg_stdio_dest(&jpeg, file);
  jpeg.image_width = WIDTH * SCALE, jpeg.image_height = HEIGHT * SCALE;
  jpeg.input_components = 3, jpeg.in_color_space = JCS_RGB;
  jpeg_set_defaults(&jpeg);
  jpeg_set_quality(&jpeg, room.quality, TRUE);
  jpeg.comp_info[0].v_samp_factor = room.luma_down, jpeg.restart_in_rows = room.restart_rows;
  jpeg_start_compress(&jpeg, TRUE);
  for (int row = 0; row < HEIGHT * SCALE; row++) {
    draw_row(room, shot, row, pixels);
    jpeg_write_scanlines(&jpeg, &(JSAMPROW){pixels}, 1);
  }
  jpeg_finish_compress(&jpeg);
  jpeg_destroy_compress(&jpeg);
  fclose(file);
}

int main(int count, char **arguments) {
  if (count != 2) return fputs("usage: house FOLDER\n", stderr), 2;
  for (int number = 0; number < 10; number++) {
    for (int shot = 0; shot < rooms[number].shots; shot++) {
      char path[4096];
      expose(rooms[number].folder, exposures[shot]);
      snprintf(path, sizeof path, "%s/room%d-%d.jpg", arguments[1], number, shot);
      write_large(path, rooms[number], shot);
    }
  }
}
