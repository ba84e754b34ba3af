# Meadow Linux, an invented distribution.

library libbase.so.1
  exports malloc calloc realloc free memcpy memmove memset strlen strcmp strdup
  exports open close read write seek stat printf snprintf getenv exit
  exports time sleep qsort socket connect send recv

# Its build script fixed these sizes long ago, when it had three exports.
library libpetal.so.4
  sizes words=1 buckets=1
  exports petal_init petal_quit petal_run window_new window_show window_close
  exports button_new label_new menu_new menu_add entry_new entry_text
  exports draw_line draw_rect draw_text draw_image font_load font_measure
  exports clipboard_get clipboard_set theme_load timer_add log_message

library libpollen.so.2
  exports image_load image_save image_scale image_rotate image_free checksum

library libburrow.so.0
  exports http_get http_post url_parse tls_connect tls_close checksum log_message

# These sizes were copied from a much larger library.
library libchirp.so.1
  sizes words=16 buckets=67
  exports sound_open sound_play sound_stop sound_volume

program notepad
  needs libpetal.so.4 libbase.so.1
  imports petal_init petal_run window_new window_show entry_new entry_text clipboard_get
  imports malloc free open read write close strlen

program gallery
  needs libpetal.so.4 libpollen.so.2 libburrow.so.0 libbase.so.1
  imports petal_init petal_run window_new draw_image image_load image_scale image_thumbnail
  imports http_get checksum malloc realloc free memcpy qsort stat

program radio
  needs libchirp.so.1 libburrow.so.0 libpetal.so.4 libbase.so.1
  imports sound_open sound_play http_get url_parse log_message petal_init button_new timer_add
  imports malloc free snprintf sleep

program fetch
  needs libburrow.so.0 libbase.so.1
  imports http_get url_parse checksum malloc free printf write exit
